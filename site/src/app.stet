import ./picture/scene { Scene }
import ./rules/course { Course }
import ./rules/run { Run }

var run = Run(Course.wardrobe(:columbine).slipped_coat())

view Page() {
  <main class="theater dark">
    <div class="stage"><Scene run={@run}/></div>
  </main>
}
