import ./views/headline { Headline }
import ./views/map { TrackMap }

view Page() {
  <div class="page">
    <header class="masthead"><span class="name">"Collar Track Checker"</span></header>
    <main>
      <Headline/>
      <div class="graphic"><TrackMap/></div>
    </main>
  </div>
}
