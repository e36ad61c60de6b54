import site
import widgets/toasts
import ./controls
import ./library
import ./report { Report }
import ./set_list { SetList }
import ./speaker { Speaker, WebAudio }
import ./stage { Stage }

with Speaker = WebAudio {}

const config = site.Config { base: "./" }

view Page() {
  <div class="page" on.keydown={controls.press_on_page(event)}>
    <header class="masthead">
      <h1>"Uneven"</h1>
      <p>"Hold a dance's short and long beats after the clicks drop out."</p>
      <a href="#set-list">"Choose a dance"</a>
    </header>
    <main>
      <SetList/>
      if library.chosen is some(dance) {
        <Stage dance={dance}/>
        <Report dance={dance}/>
      } else {
        <div class="panel">
          <h2>"The set list is empty"</h2>
          <p>"Add one of the band's dances, and its drum will appear here."</p>
        </div>
      }
    </main>
    <toasts.ToastList/>
  </div>
}
