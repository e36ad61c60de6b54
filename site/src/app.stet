import site
import ./library
import ./set_list { SetList }
import ./stage { Stage }

const config = site.Config { base: "./" }

view Page() {
  <div class="page">
    <header class="masthead">
      <h1>"Uneven"</h1>
      <p>"Hold a dance's short and long beats after the clicks drop out."</p>
    </header>
    <main>
      <SetList/>
      if library.chosen is some(dance) { <Stage dance={dance}/> }
    </main>
  </div>
}
