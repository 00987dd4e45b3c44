/* A cell moves to the next line whole, and is broken only if it's wider than a line. */
span { display: inline-block; max-width: 100%; vertical-align: top; text-decoration: inherit }
