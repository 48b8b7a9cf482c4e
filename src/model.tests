// Compares the broker with a plain model of the cutting bed. The model is told how its contours
// nest, where the broker sees only their points, and it cuts one step at a time.
import random
import ./laser { Report }
import ./layout
import ./samples { drawing_of }
import ./state { State }
import ./terms { Name }

const customers: List<Name> = ["ann", "bob", "cy"]

// A rectangle. One lies inside another exactly if its sides lie between the other's.
data Shape { left: Int, right: Int, depth: Int, owner: Name, is_cut: Bool = false, told: Text = "" }

type Bed { shapes: List<Shape>, position: Size = 0, heard: List<(Name, Text)> = [] }

fn random_bed(edit rng: random.Rng) -> Bed {
  var shapes = List<Shape>(), open: List<Int> = [0], x = 1
  while x < 24 or not open.is_empty() {
    if (x >= 24 or rng.below(2) == 0) and open.pop() is some(left) {
      shapes.push(Shape { left, right: x, depth: open.size, owner: customers[rng.below(3)] })
    } else {
      open.push(x)
    }

    x += 1
  }

  // So far they're in the usual order, from the inside out.
  if rng.below(2) == 0 { rng.shuffle(edit shapes) }
  Bed { shapes }
}

fn Bed.describe(self) -> Text {
  var text = ""
  for step, shape in @shapes {
    (left, right, y) = (shape.left, shape.right, 50 - shape.depth)
    text.add("CONTOUR {step + 1} {left},{y} {right},{y} {right},-{y} {left},-{y}\n")
    if shape.depth % 2 == 0 { text.add("PART {step + 1} {shape.owner} p{step}\n") }
  }

  text
}

fn Shape.covers(self, other: Shape) -> Bool { @left <= other.left and other.right <= @right }

fn Bed.steps_of(self, outline: Int) -> List<Int> {
  part = @shapes[outline]
  List
    .filled_by(@shapes.size, step => step)
    .filter(step => part.covers(@shapes[step]) and @shapes[step].depth <= part.depth + 1)
}

fn Bed.unsettled_outlines(self) -> List<Int> {
  List
    .filled_by(@shapes.size, step => step)
    .filter(step => @shapes[step].depth % 2 == 0 and @shapes[step].told is "" | "delayed")
}

fn Bed.tell(edit self, outline: Int, news: Str) {
  if @shapes[outline].told == news { return }
  @shapes[outline].told = news
  @heard.push((@shapes[outline].owner, "{news} p{outline}"))
}

fn Bed.cut(edit self, step: Int) {
  @shapes[step].is_cut = true
  for outline in @unsettled_outlines() {
    own = @steps_of(outline)
    has_tabs = own.any(it => it > step)
    if own.all(it => @shapes[it].is_cut) {
      @tell(outline, "finished")
    } else if @shapes[step].covers(@shapes[outline]) and not has_tabs {
      @tell(outline, "spoiled")
    }
  }
}

fn Bed.skip(edit self, step: Int) {
  if @shapes[step].is_cut { return }
  for outline in @unsettled_outlines() {
    if @steps_of(outline).has(step) { @tell(outline, "delayed") }
  }
}

fn Bed.tell_all(edit self, news: Str) {
  for outline in @unsettled_outlines() { @tell(outline, news) }
}

// Moves the laser at random, and returns what the shop would report.
fn Bed.move(edit self, edit rng: random.Rng) -> Report {
  from = @position
  if from == @shapes.size or rng.below(8) == 0 {
    @position = rng.below(min(from + 1, @shapes.size))
    @tell_all("delayed")
    return :restart(@position)
  }

  @position += 1 + rng.below(min(@shapes.size - from, 4))
  is_skip = rng.below(4) == 0
  for step in from..@position {
    if is_skip { @skip(step) } else { @cut(step) }
  }

  if is_skip { :skip(from, @position - 1) } else { :reached(@position) }
}

fn expect_same_notices(broker: State, bed: Bed) {
  for customer in customers {
    sent = broker.inboxes.read(customer, 0, 999).map(message => message.words())
    expected = bed.heard.filter(it => it.0 == customer).map(it => it.1)
    expect sent.sorted() == expected.sorted()
  }
}

test "after every report, each customer has been told just what the model says" (seed: Int) {
  var rng = random.new(seed), broker = State()
  var bed = random_bed(edit rng)
  broker.publish("s", Frozen.of(layout.of(drawing_of(bed.describe()))))

  moves = rng.below(30)
  for number in 1..=moves {
    broker.record("s", number, bed.move(edit rng))
    expect_same_notices(broker, bed)
  }

  broker.record("s", moves + 1, :close)
  bed.tell_all("spoiled")
  expect_same_notices(broker, bed)
}
