// Which part of the map is in view.
import extra/gestures { Motion }
import extra/zoomable/zoom { Extent, Zoom }
import ../game
import ./region { Region }

const deepest_zoom = 64.0

var view_zoom = Zoom()

pub live region = Region.shown_by(@view_zoom)
pub live can_zoom_in = @view_zoom.scale < deepest_zoom
pub live can_zoom_out = @view_zoom.scale > 1.0

pub fn show_whole_map() { @view_zoom = Zoom() }

// Follows a drag, a pinch or the wheel, on a map that's `pixels` wide.
pub fn follow(motion: Motion, pixels: F64) {
  @view_zoom.follow(motion, Extent(pixels, pixels), Extent(pixels, pixels), deepest_zoom)
}

// Multiplies the zoom, and brings the aim as near to the middle as the map's edges allow.
pub fn zoom_on_aim(factor: F64) {
  scale = (@view_zoom.scale * factor).clamp(1.0, deepest_zoom)
  margin = 0.5 / scale
  aim = Region.shown_by(Zoom()).place(game.launch.speed, game.launch.spin)
  @view_zoom =
    Zoom(scale: scale, x: aim.x.clamp(margin, 1.0 - margin), y: aim.y.clamp(margin, 1.0 - margin))
}

task keep_aim_in_view {
  restart on game.launch

  from_middle = @region.place(game.launch.speed, game.launch.spin) - 0.5
  if from_middle.max_abs_component() > 0.5 { zoom_on_aim(1.0) }
}
