// The frame that the picture is zoomed and panned in.
import viewport
import extra/zoomable { Zoom, Zoomable }
import ./layout { picture_height, width }

// Under this width, the page is one column, and the picture takes all of it but the margins. The
// media queries in app.css and report/report.css have to match it, which drawing.tests checks.
const narrowest_desk = 900
const page_margins = 34

// The picture's smallest words are 10 pixels high when it's this wide.
const readable_width = 950
const readable_height = (readable_width * picture_height).ceil_div(width)

pub live is_narrow = viewport.width < narrowest_desk

// How far the picture starts zoomed in, so that its words can be read on a phone.
live opening_scale = if @is_narrow {
  F64(readable_width) / F64(max(viewport.width - page_margins, readable_width / 4))
} else {
  1.0
}

fn at_the_tanks(scale: F64) -> Zoom { Zoom(scale: scale, x: 0.5 / scale) }

pub view ZoomFrame(children: view()) {
  var zoom = at_the_tanks(@opening_scale)

  task fit_the_window {
    restart on @opening_scale

    @zoom = at_the_tanks(@opening_scale)
  }

  <Zoomable
    label="Side view of the loop"
    most={4.0}
    zoom={edit @zoom}
    class.tall={@is_narrow}
    class.sideways={1.0 < @zoom.scale <= @opening_scale}
    style.--readable-height="{readable_height}px"
  >
    children()
  </Zoomable>
}
