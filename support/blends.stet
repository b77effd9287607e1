// test/blends.sh runs this to search a library of large images, with less memory than that needs.
// Its arguments are the turns, the size of each call's scratch list, and any limit in MiB that's
// put around the search.

import discoverer { Interface, Options, Outcome }
import tasks

type Image { id: Int, pixels: List<Int> }

Image is Shown {
  fn text(self) -> Text { "image {@id}" }
}

fn image(id: Int) -> Image { Image { id, pixels: List.filled(100_000, id) } }

fn blend(a: Image, b: Image, scratch_size: Int) -> Outcome<Image> {
  if List.filled(scratch_size, a.id).sum() < 0 { return :failed("no id is negative") }
  :returned(image((a.id * 31 + b.id) % 1_000_003))
}

fn search(turns: Size, scratch_size: Int) -> Text {
  var interface = Interface<Image>.new()
  interface.add_operation("blend", ["image", "image"], "image")
  interface.add_seeds("image", List.filled_by(5, id => image(id)))
  report = discoverer.discover(
    interface,
    (_, images) => blend(images[0], images[1], scratch_size),
    Options { turns },
  )

  faults = report.failures.map(failure => failure.fault)
  "{report.tests.size} tests, {report.flakes.size} flakes, failures: {faults}"
}

fn main() {
  numbers = Env.args().map(word => word.to_int() else panic("the script passes numbers"))
  said = match numbers {
    [turns, scratch_size] => search(turns, scratch_size)
    [turns, scratch_size, limit] =>
      tasks.isolated(tasks.Limits { memory: limit << 20 }, f: () => search(turns, scratch_size))
    else => panic("the script passes two or three numbers")
  } catch e {
    "{e}"
  }

  Console.print(said)
}
