// These tests run the real main on a simulated machine.
import server/scenarios { CommandResult, run_command, start_command, write_file }

fn with_tool(scene: fn()) {
  scenarios.run(main, autostart: false, files: [("in", "write a hello\nread a\n")], scene)
}

const hello_story = """
  0:01:00.020  wrote a via pip vesper thule: 5 bytes, CRC 3610a686
  0:01:02.520  read a: 5 bytes, CRC 3610a686: "hello"
  0:01:02.520  end: 12 echoes caught, 0 garbled, 0 missed in the dark, 0 copies replaced

  """

test "a script comes from a file or from standard input" with scenarios {
  with_tool(() => {
    expect run_command("in") == CommandResult { stdout: hello_story }
    expect run_command(each("", "-"), input: "write a hello\nread a")
      == CommandResult { stdout: hello_story }
  })
}

test "the seed chooses the random bytes" with scenarios {
  with_tool(() => {
    first = run_command("--seed 1", input: "fill a 99")
    expect run_command("--seed 1", input: "fill a 99") == first
    expect run_command("--seed 2", input: "fill a 99") != first
  })
}

test "CR LF ends a line and a lone CR doesn't, and names and text may be odd" with scenarios {
  with_tool(() => {
    lines = [
      "write 日本 \"two words\" # a comment\r\n",
      "write tab \"a\tb\" via pip\r\n",
      "# still a comment\rdelete tab\n",
      "write gone x via pip\ndelete gone\nread 日本\nread tab\noutlast\n",
    ]

    stdout = """
      0:01:00.020  wrote 日本 via pip vesper thule: 9 bytes, CRC 20dece55
      0:01:00.020  wrote tab via pip: 3 bytes, CRC c42ac338
      0:01:00.020  wrote gone via pip: 1 byte, CRC 8cdc1683
      0:01:05.020  deleted gone
      0:01:07.520  read 日本: 9 bytes, CRC 20dece55: "two words"
      0:01:10.020  read tab: 3 bytes, CRC c42ac338
      0:01:10.020  the longest cut that each file outlasts:
                     file  echoes  any time   right now  over the next 4 minutes (█ is 240s)
                     tab        1        0s          5s  ........................................
                     日本       3       60s  169.99975s  ▅▅▅▅▄▄▄▄▄▃▃▃▃▃▂▂▂▂▂▃▃▃▃▃▂▂▂▂▂▇▇▇▇▇▆▆▆▆▆▅
      0:01:10.020  end: 16 echoes caught, 0 garbled, 0 missed in the dark, 0 copies replaced

      """

    write_file("names.echo", lines.join(""))
    expect run_command("names.echo") == CommandResult { stdout }
  })
}

test "a seed gives the same static and random bytes every time" with scenarios {
  with_tool(() => {
    stdout = """
      0:01:00.060  wrote a via pip vesper thule: 600 bytes, CRC 34bc5015
      0:01:00.060  static garbles 100,000 in a million echoes
      0:03:07.560  read a: 600 bytes, CRC 34bc5015
      0:03:07.560  end: 64 echoes caught, 3 garbled, 0 missed in the dark, 3 copies replaced

      """

    expect run_command("--seed 7", input: "fill a 600\nstatic 10%\nwait 2m\nread a\n")
      == CommandResult { stdout }
  })
}

test "nothing runs if the script has a mistake or can't be read" with scenarios {
  with_tool(() => {
    expect run_command("", input: "write a b\nwait")
      == CommandResult { exit_code: 1, stderr: "echoes: line 2: usage: wait TIME\n" }
    expect run_command("x")
      == CommandResult { exit_code: 2, stderr: "echoes: \"x\": no such file or folder\n" }
    expect run_command("--help").stdout.contains("cut TIME [in TIME]")
  })
}

test "settle is in the help, and takes no words" with scenarios {
  with_tool(() => {
    expect run_command("--help").stdout.contains("\nsettle  ")
    expect run_command("", input: "write a x\nsettle a\n")
      == CommandResult { exit_code: 1, stderr: "echoes: line 2: usage: settle\n" }
  })
}

test "numbers with many decimals are run if they're exact, and are never rounded" with scenarios {
  with_tool(() => {
    input = """
      wait 0.25000000000h
      wait 0.9999999975h
      wait 1.500009000000000000000000s
      static 2.5000000000000000%
      fill a 3.50000000000000MB via thule
      """

    stdout = """
      1:15:01.500  static garbles 25,000 in a million echoes
      1:15:01.500  no room for a: it needs 13,672 slots on thule, which has 12,000 free
      1:15:01.500  end: 0 echoes caught, 0 garbled, 0 missed in the dark, 0 copies replaced

      """

    expect run_command("", input: input) == CommandResult { stdout }

    time = "1.000000000000000000000001s"
    stderr =
      "echoes: line 1: expected a time such as 250ms, 1.5s, 10m or 2h, but found \"{time}\"\n"
    expect run_command("", input: "wait {time}") == CommandResult { exit_code: 1, stderr }
  })
}

test "a reader that goes away ends the tool with 3" with scenarios {
  with_tool(() => {
    process = start_command("in")
    process.close_output()
    expect process.wait_for_exit(1m) == 3
  })
}

const tour: [u8] = embed "../examples/tour.echo"
const tour_output: [u8] = embed "../examples/tour.out"

test "the tour" with scenarios {
  with_tool(() => {
    expect run_command("", input: tour.utf8_lossy())
      == CommandResult { stdout: tour_output.utf8_lossy() }
  })
}
