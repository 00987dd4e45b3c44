// Says why an entry wasn't taken.

pub view Refusal(sentence: Text?) {
  if sentence is some(why) { <p class="refusal" role="alert">{why}</p> }
}
