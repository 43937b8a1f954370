// What the command prints for the demo's players.
import server/scenarios
import /demo/quartet
import /src/main { run_tool }

fn demo_report(arguments: Str) -> Text {
  files = quartet.recordings() + quartet.later_takes()
  run_tool(quartet.minuet.utf8_lossy(), files.map(file => (file.0[..], file.1)), arguments).stdout
}

test "finds the habits of the demo's players" with scenarios {
  output = demo_report("violin1 violin2 viola cello")
  expect output.contains("\n5            107      107   poor      106  0.03 s\n")
  expect output.contains("\n9            126      107   rest      106  0.28 s  < 1\n")
  expect output.contains("1 to 8a is taken by violin1, violin2, viola, and skipped by cello.")
  expect output.contains("1. In bars 9 to 12, violin1 would get 1.07 s ahead of cello.")
  expect output.contains("2. In bars 14 to 15, violin1 would get 0.53 s ahead of violin2.")
  expect not output.contains("\n3. ")
}

test "README.md shows all that the demo's players have to discuss" with scenarios {
  expected = """
    Worth discussing
    *  The repeat of bars 1 to 8a is taken by violin1, violin2, viola, and skipped by cello.
    *  Over the 23 bars that could be compared, violin1 would get 1.50 s ahead of violin2.
    1. In bars 9 to 12, violin1 would get 1.07 s ahead of cello.
       Tempos: violin1 126, violin2 108, cello 106
       Hear violin1 in violin1 from 0:27.6 to 0:33.4
       Hear cello in cello from 0:14.6 to 0:21.4
    2. In bars 14 to 15, violin1 would get 0.53 s ahead of violin2.
       Tempos: violin1 107, violin2 93, viola 107, cello 107
       Hear violin1 in violin1 from 0:35.0 to 0:38.4
       Hear violin2 in violin2 from 0:36.0 to 0:39.9

    """
  expect demo_report("violin1 violin2 viola cello --listen").ends_with(expected)
}

test "README.md's takes give what it shows" with scenarios {
  output = demo_report("--takes violin1 all violin1 cello 9-16 ending violin1 11-16 calmer")
  expect output.contains("\n8b           109   absent  absent  absent\n")
  expect output.contains("\n10           126   absent    rest     106  0.28 s  < 1\n")
  expect output.contains("\n11           107   absent  absent     106  0.03 s\n")
  expect output.contains("\nviolin1  violin1          23    18          0           29769\n")
}
