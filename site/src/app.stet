import widgets/toasts
import ./views/attention { Attention }
import ./views/headline { Headline }
import ./views/map { TrackMap }
import ./views/ranking { Ranking }
import ./views/top_speed { TopSpeed }

view Page() {
  <div class="page">
    <header class="masthead"><span class="name">"Collar Track Checker"</span></header>
    <main>
      <Headline/>
      <div class="graphic"><TrackMap/></div>
      <div class="findings">
        <TopSpeed/>
        <Ranking/>
        <Attention/>
      </div>
    </main>
    <toasts.ToastList/>
  </div>
}
