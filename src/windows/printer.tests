import ../shared/samples { Sampler }
import ../tests/inputs { expand, parse }
import ./play_windows { Budget }

const cluster = """
  code 2 2; limit 1; racks a b c d e up 2 down 4
  stripe a b - -; stripe - c d e; stripe e - d c
  """

// Plans the cluster, lets `tamper` change what the printer is given, and says whether it's printed.
fn is_printed(samples: Size, tamper: fn(edit Layout, edit List<List<Int>>, edit Printer)) -> Bool {
  var sampler = Sampler(samples), answers = List<Bool>()
  scenario = parse(expand(cluster))
  _ = play_windows.run(scenario, Budget {}, true, edit sampler, progress => {
    :window(window) = progress else return
    var printer = Printer(scenario.rack_names), out = List.filled(4096, u8(0))
    var layout = copy window.layout, repairs = copy window.repairs
    printer.make_snippets()
    tamper(edit layout, edit repairs, edit printer)

    pages = window.journal.pages()
    tampered = Planned { ..window, layout, repairs }
    answers.push(printer.write_pages(tampered, pages, 0, pages.size, edit out) is not none)
  })

  [answer] = answers else panic("the cluster takes one window")
  answer
}

expect is_printed(each(0, 100), (edit _, edit _, edit _) => {})

test "a line isn't printed with another destination or helper than was planned" {
  (stripe, shard) = each((0, 0), (0, 1), (0, 2), (0, 3), (1, 0), (2, 1))
  expect not is_printed(0, (edit layout, edit _, edit _) => {
    layout.place(stripe, shard, (Int(layout.rack(stripe, shard)) + 1) % 5)
  })
}

test "nor with another margin, and none is left out" {
  is_moved = each(false, true)
  expect not is_printed(0, (edit _, edit repairs, edit _) => {
    repairs[1][0] -= 1
    if is_moved { repairs[0][0] += 1 }
  })
}

test "a sampled repair's line is checked down to its spelling" {
  samples = each(0, 100)
  printed = is_printed(samples, (edit _, edit _, edit printer) => {
    printer.terms[1 * lane_count + 1] = snippet(" a:1")
  })

  expect printed == (samples == 0)
}
