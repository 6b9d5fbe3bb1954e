import ../report
import ../samples { mulga_flat_tracks, passing_loop, with_spur, yard_of }
import ../yard_file
import ./viewer { of_class, panels }

fn plan_of(tracks: Str) -> Text { draw(Survey(yard_of(tracks))) }

test "tracks are drawn in meters from the middle of the yard, with north up" {
  plan =
    plan_of("track A at 665000 7750000 heading 0\nstraight 100\ncurve left radius 100 angle 60")
  expect plan.contains("M-93.301,25.000 L6.699,25.000 A100,100 0 0 0 93.301,-25.000")
}

test "the usable track is drawn from limit to limit" {
  plan = plan_of("siding A at 0 0 heading 0 locomotives 0\nstraight 100")
  expect plan.contains("<path class='usable' d='M-47.000,0.000 L47.000,0.000'/>")
}

test "each vehicle is drawn, and one that's past a limit stands out" {
  (cars, outside) = each((31, 0), (32, 1))
  plan = plan_of("{passing_loop}\ntrain Ore on Loop locomotives 2 cars {cars}")
  in_overview = panels(plan)[1].marks
  expect of_class(in_overview, "car").size == cars
  expect of_class(in_overview, "locomotive").size == 2 - outside
  expect of_class(in_overview, "outside").size == outside
}

test "a car that hangs over a buffer stop is red, in the overview and in the close-up" {
  yard = yard_file.parse("""
    {mulga_flat_tracks}
    train Done on Repair locomotives 0 cars 3 at 240
    train Scrap on Repair locomotives 0 cars 4 at 265
    """)
  bands = panels(draw(Survey(yard)))
  expect of_class(bands[1].marks, "car").size == 6
  expect of_class(bands[1].marks, "outside").size == 1
  expect of_class(bands[bands.size - 1].windows[1].marks, "outside").size == 1
}

test "each siding is labeled with its capacity, and each track and switch with its name" {
  plan = plan_of(passing_loop)
  expect plan.contains(">{each("Loop: 31 cars + 2 locomotives", "Main", "W", "E")}</text>")
  expect not plan.contains("GAP")
}

test "a gap is labeled with its size" {
  expect plan_of(passing_loop.replace("adjustable", "330")).contains(">GAP 1.072 m</text>")
}

test "wherever a gap is headed, it's by a miss that's too large for the ends to meet" {
  short_mm = each(0, 1, 4, 6, 1500)
  (askew, rounded) =
    each((0.0, ""), (0.009, ""), (0.011, "0.011"), (-0.0204, "0.02"), (-90.0, "90"))

  // The branch ends at 50, 13.3975.
  x = 50.0 + 10.0 * (30.0 + askew).to_radians().cos() + F64(short_mm) / 1000.0
  y = 13.3975 + 10.0 * (30.0 + askew).to_radians().sin()
  surveyed = Survey(yard_of("""
    track Main at 0 0 heading 0
      switch S facing left radius 100 angle 30
    track Lead at {x.to_fixed(3)} {y.to_fixed(3)} heading {210.0 + askew}
      straight 10
      join S
    """))
  size: Text = if short_mm > 5 { "{F64(short_mm) / 1000.0} m" } else { "{rounded}°" }
  count = if short_mm > 5 or askew.abs() > 0.01 { 3 } else { 0 }

  // They're in the report, on the overview and over the close-up.
  written = report.write(surveyed).lines().map(line => Text(line))
    + panels(draw(surveyed)).flat_map(panel => panel.marks.map(mark => mark.words))
  expect written.filter_map(words => some(Text(try words.cut_text("GAP ").1)))
    == List.filled(count, size)
}

test "each limit is given with its reason, and each train with its verdict" {
  plan = plan_of("""
    {passing_loop}
    siding Apart at 0 50 heading 0 locomotives 0
      straight 100
    train Ore on Loop locomotives 2 cars 32
    train Short on Apart locomotives 0 cars 8
    """)
  for words in [
    "Stopping limits 39.3 to 431.4 m",
    "Limit at 39.3 m, to clear Main",
    "Limit at 431.4 m, to clear Main",
    "Limit at 97 m, for the end of the rails",
    "Train Ore (32 cars + 2 locomotives) DOES NOT FIT: 3.9 m too long",
    "Train Short (8 cars) fits, with 6 m to spare",
  ] {
    expect plan.contains(">{words}</text>")
  }
}

test "the smallest siding and the smallest gap can be drawn" {
  plan = plan_of(
    each(
      "siding Dot at 0 0 heading 0 locomotives 0\ncurve left radius 22 angle 0.001",
      passing_loop.replace("join E", "curve left radius 22 angle 0.02\njoin E"),
    )
  )
  expect not plan.lower_ascii().contains("nan") and not plan.lower_ascii().contains("inf")
}

test "a name can't add markup" {
  plan = plan_of("yard <script> & Sons\n{passing_loop.replace("Loop", "<script>")}")
  expect plan.contains("&lt;script&gt; &amp; Sons") and not plan.contains("<script")
}

test "a siding is painted as no standing, and then its clear parts, with the usable one on top" {
  plan = plan_of("""
    track Across at 100 -50 heading 90
      straight 100
    siding Long at 0 0 heading 0 locomotives 0
      straight 300
    """)
  expect plan.contains("""
    <path class='no-standing' d='M-150.000,0.000 L150.000,0.000'/>
    <path class='uncounted' d='M-147.000,0.000 L-52.200,0.000'/>
    <path class='usable' d='M-47.800,0.000 L147.000,0.000'/>
    """)
}

test "ends that are close enough to meet still aren't drawn together" {
  plan = plan_of(passing_loop.replace("adjustable", "331.068"))
  pen_moves = plan.lines().filter(line => line.contains("class='no-standing' d='M-"))
  expect pen_moves.map(path => path.count("M")) == [2]
}

test "track that blocks has its own color on top of the rest, and only then does the legend have it" {
  expect not plan_of(with_spur).contains("block")
  plan = plan_of("{with_spur}\nallow Long to block Spur")
  expect plan.contains(".blocking \{ stroke: #")
  beds = panels(plan)[1].marks.filter(mark => mark.class is "usable" | "no-standing" | "blocking")
  expect beds.map(mark => mark.class)
    == ["no-standing", "usable", "no-standing", "usable", "blocking"]
  key = panels(plan)[2].marks
  expect of_class(key, "blocking").size == 1
    and key.any(mark => mark.words.contains("blocks another track"))
}
