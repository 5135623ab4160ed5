// Which whirls are marked, and where.
import server/scenarios { run_command }
import ../main { draw, header, saved, with_readings }

const clockwise = "Winter,2,60,270,9\nWinter,0,62,0,9\nWinter,-2,60,90,9\nWinter,0,58,180,9\n"

const counterclockwise =
  "Summer,2,60,90,9\nSummer,0,62,180,9\nSummer,-2,60,270,9\nSummer,0,58,0,9\n"

test "a cyclone is marked at its eye, turning its own way" with scenarios {
  with_readings(header + clockwise + counterclockwise, () => {
    expect draw().stdout.count(", 1 whirl\n") == 2
    for (name, scale) in [("1-winter.svg", "1 1"), ("2-summer.svg", "-1 1")] {
      svg = saved(name)
      at_the_eye = svg.cut_text("translate(599.3 600)'>").1 else panic("nothing is at the eye")
      for class in ["whirl-casing", "whirl"] {
        expect at_the_eye.cut('\n').0.contains("class='{class}' transform='scale({scale})'")
      }
    }
  })
}

test "a cyclone is marked though a calm reading at its eye nearly stills it" with scenarios {
  ring = "Winter,5.35,60,270,5\nWinter,0,65.35,0,5\nWinter,-5.35,60,90,5\nWinter,0,54.65,180,5\n"
  with_readings(header + ring + "Winter,0,60,0,0\nSummer,0,60,0,9\n", () => {
    expect draw("--view 59.8,-0.2,60.2,0.2").stdout.count(", 1 whirl\n") == 1
  })
}

test "a whirl is marked only if its whole mark fits on the map" with scenarios {
  // The mark's radius is a sixth of a degree here, which is five pixels.
  (south, count) = each((-0.2, "1 whirl"), (-0.1, "0 whirls"))
  with_readings(header + clockwise + counterclockwise, () => {
    summary = run_command("winds.csv -o maps --size 300 --view 55,{south},65,0.2").stdout
    expect summary.count(", {count}\n") == 2
  })
}
