// A shop that cuts the same job for Ann again and again, either alone or among random parts for
// other customers. It returns the lines to send, and scenes/privacy.tests checks that Ann can't
// tell which.
import random
import ./samples { square }

// Ann's contours, in cutting order: a frame with two holes, a clip whose outline is cut before its
// hole, and a tag.
const job: List<(Text, Text?)> = [
  ("5,5 9,5 5,9", none),
  ("200,0 230,0 200,30", "clip"),
  ("20,20 180,20 180,180 20,180", none),
  ("0,0 190,0 190,190 0,190", "frame"),
  ("205,5 209,5 205,9", none),
  ("240,0 250,0 240,9", "tag"),
]

// Some of these are close to Ann's name, or the same as her parts'.
const owners: List<Text> = ["bob", "cy", "an", "ann.", "Ann"]
const names: List<Text> = ["frame", "clip", "tag", "ann", "a", "z", "washer"]

pub type Shop {
  rng: random.Rng,
  pub readonly has_neighbors: Bool,
  has_orders: Bool = false,
  sheet: Int = 0,
  report_count: Int = 0,
  position: Int = 1,
  ann_steps: List<Int> = [],  // the step of each of the job's contours
  passed: Int = 0,            // how many of those are behind the laser
}

pub fn Shop.alone() -> Shop { Shop { rng: random.new(0), has_neighbors: false } }

pub fn Shop.crowded(seed: Int) -> Shop { Shop { rng: random.new(seed), has_neighbors: true } }

// Everyone's order has the same name. From now on, Ann's clips and tags are copies, and so are most
// of her neighbors' parts.
pub fn Shop.place_orders(edit self) -> Text {
  @has_orders = true
  var lines = "ORDER ann po-7 clip 2 tag 1\n"
  if not @has_neighbors { return lines }
  for owner in owners {
    lines.add("ORDER {owner} po-7 {names.map(name => "{name} {1 + @rng.below(2)}").join(" ")}\n")
  }

  lines
}

// Some of the neighbors' items are reduced, and then Ann's clips may be.
pub fn Shop.reduce(edit self, includes_ann: Bool) -> Text {
  if not @has_orders { return "" }
  var lines = ""
  if @has_neighbors {
    for owner in owners {
      lines.add("REDUCE {owner} po-7 {names[@rng.below(names.size)]} 1\n")
    }
  }

  if includes_ann { lines + "REDUCE ann po-7 clip 1\n" } else { lines }
}

fn square_around(x: Int, y: Int, reach: Int) -> Text { square(x - reach, y - reach, 2 * reach) }

// The contours that are cut just before Ann's one in this slot, each with any owner and name. The
// first part may surround all of hers, on tabs. The rest are in her frame's window, or beside it.
fn Shop.neighbor(edit self, slot: Int) -> List<(Text, Text?)> {
  if not @has_neighbors or @rng.below(4) == 0 { return [] }
  var label = "{owners[@rng.below(owners.size)]} {names[(slot + @sheet) % names.size]}"
  if @has_orders and @rng.below(4) > 0 { label.add(" po-7") }
  if slot == 0 {
    return [(square_around(0, 0, 900), none), (square_around(0, 0, 999), label)]
  }

  (x, y) = (20 + 25 * slot, if @rng.below(2) == 0 { 100 } else { -100 })
  var contours: List<(Text, Text?)> = [(square_around(x, y, 5 + @rng.below(6)), label)]
  for hole in 0..@rng.below(3) { contours.push((square_around(x - 2 + 4 * hole, y, 1), none)) }

  @rng.shuffle(edit contours)
  contours
}

pub fn Shop.publish(edit self) -> Text {
  @sheet += 1 + if @has_neighbors { @rng.below(9) } else { 0 }
  (@report_count, @position, @passed) = (0, 1, 0)
  @ann_steps.clear()

  var contours = List<(Text, Text?)>()
  for slot, (points, part) in job {
    contours += @neighbor(slot)
    order = if @has_orders and part != "frame" { " po-7" } else { "" }
    contours.push((points, part.map(name => "ann {name}{order}")))
    @ann_steps.push(contours.size)
  }

  var lines = "{@other_sheet()}SHEET s{@sheet}\n"
  for index, (points, label) in contours {
    lines.add("CONTOUR {index + 1} {points}\n")
    if label is some(words) { lines.add("PART {index + 1} {words}\n") }
  }

  lines + "END\n"
}

// Publishes and cuts a sheet that has nothing of Ann's.
fn Shop.other_sheet(self) -> Text {
  if not @has_neighbors { return "" }
  name = "other{@sheet}"
  "SHEET {name}\nCONTOUR 1 {square_around(0, 0, 9)}\nPART 1 bob frame\nEND\nREACHED {name} 1 2\n"
}

fn Shop.report(edit self, command: Str, steps: Str) -> Text {
  @report_count += 1
  "{command} s{@sheet} {@report_count} {steps}\n"
}

fn Shop.pass_through(edit self, last: Int, is_skip: Bool) -> Text {
  first = replace(edit @position, last + 1)
  if is_skip { @report("SKIP", "{first} {last}") } else { @report("REACHED", "{last + 1}") }
}

// Cuts or skips Ann's next steps in one report, after doing either to each step ahead of them.
pub fn Shop.advance(edit self, count: Int, is_skip: Bool) -> Text {
  next = @ann_steps.get(@passed) else return ""
  var lines = ""
  while @position < next {
    lines += @pass_through(@position, is_skip: @rng.below(3) == 0)
  }

  @passed = min(@passed + count, job.size)
  lines + @pass_through(@ann_steps[@passed - 1], is_skip)
}

// Goes back over this many of Ann's steps.
pub fn Shop.restart(edit self, count: Int) -> Text {
  @passed = max(@passed - count, 0)
  @position = min(@position, @ann_steps[@passed])
  @report("RESTART", "{@position}")
}

pub fn Shop.close(edit self) -> Text { @report("CLOSE", "") }
