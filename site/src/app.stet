// The page: the lagoon fills the window, and everything else floats over it.
import widgets/toasts
import ./page/player
import ./page/surface { Surface }

view Page() {
  <main class="dark">
    <Surface/>
    if player.has_gpu == false { <p class="panel apology">"This page needs WebGPU."</p> }
    <toasts.ToastList/>
  </main>
}
