// A zoom-to-fit button on a map with a sidebar and a toolbar. It prints the result as an SVG
// picture.

import framing { InsetOptions, Marker, Options, Placement, Rect, Target, View, ZoomLimits }
import markup

data City { name: Text, longitude: F64, latitude: F64, importance: Int }

const cities: List<City> = [
  City { name: "Seattle", longitude: -122.3, latitude: 47.6, importance: 2 },
  City { name: "Los Angeles", longitude: -118.2, latitude: 34.1, importance: 2 },
  City { name: "Denver", longitude: -105.0, latitude: 39.7, importance: 2 },
  City { name: "Houston", longitude: -95.4, latitude: 29.8, importance: 2 },
  City { name: "Chicago", longitude: -87.6, latitude: 41.9, importance: 2 },
  City { name: "Miami", longitude: -80.2, latitude: 25.8, importance: 2 },
  City { name: "New York", longitude: -74.0, latitude: 40.7, importance: 3 },
  City { name: "Honolulu", longitude: -157.9, latitude: 21.3, importance: 1 },
  City { name: "Hilo", longitude: -155.1, latitude: 19.7, importance: 1 },
  City { name: "Anchorage", longitude: -149.9, latitude: 61.2, importance: 1 },
  City { name: "Pago Pago", longitude: -170.7, latitude: -14.3, importance: 0 },
]

const viewport = Rect(0, 0, 960, 600)
const panels = [Rect(16, 16, 200, 568), Rect(704, 16, 240, 44)]

// A city is a dot with its name to the right. North is up, so y is the latitude negated.
fn target_for(city: City) -> Target {
  marker = Marker { left: 5, top: 8, right: 10 + 8 * F64(city.name.size), bottom: 8 }
  Target.at(city.longitude, -city.latitude, marker, city.importance)
}

fn draw_box(box: Rect, fill: Str) -> Html {
  """
    <rect x="{box.left}" y="{box.top}" width="{box.width()}" height="{box.height()}" rx="6" fill="{fill}" stroke="#8a9bab"/>
    """
}

fn draw_city(city: City, view: View) -> Html {
  at = view.to_screen(target_for(city).bounds.middle())
  """
    <circle cx="{at.x}" cy="{at.y}" r="5" fill="#d1495b"/><text x="{at.x + 10}" y="{at.y + 4}">{city.name}</text>
    """
}

fn draw_sidebar_row(row: Int, city: City, placement: Placement) -> Html {
  status = match placement {
    :framed => "framed"
    :inset(_) => "inset"
    :dropped => "dropped"
  }

  """
    <text x="32" y="{46 + 24 * row}">{city.name}: {status}</text>
    """
}

fn main() {
  options = Options { padding: 16, insets: InsetOptions { limit: 2, width: 170, height: 110 } }
  zoom = ZoomLimits { min: 10, max: 20 }
  plan = framing.frame(cities.map(target_for), viewport, panels, zoom, options)
  view = plan.view else {
    Log.line("nothing fits, so the map stays as it is")
    return
  }

  var shapes: List<Html> = [draw_box(viewport, "#e3eef5")]
  for panel in panels { shapes.push(draw_box(panel, "white")) }
  for inset in plan.insets { shapes.push(draw_box(inset.screen, "#cde0ec")) }
  for index, city in cities {
    placement = plan.placements[index]
    shapes.push(draw_sidebar_row(index, city, placement))
    match placement {
      :framed => shapes.push(draw_city(city, view))
      :inset(number) => shapes.push(draw_city(city, plan.insets[number]))
      :dropped => {}
    }
  }

  picture: Html = """
    <svg xmlns="http://www.w3.org/2000/svg" width="{viewport.width()}" height="{viewport.height()}" font-family="monospace" font-size="13">{shapes}</svg>
    """

  Console.print(picture.text())
}
