// Holds a sign or a label in place as the map moves.
import shading { Vec2 }
import ./stage

// Centers something on a point of the map.
pub view Pin(at: Vec2, children: view()) {
  live pixel = stage.camera.to_window(at)

  <div class="pin" style.left="{F64(@pixel.x).round()}px" style.top="{F64(@pixel.y).round()}px">
    children()
  </div>
}
