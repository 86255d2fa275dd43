// The help, and what the command says and exits with when it's used wrongly.
import server/scenarios { CommandResult, run_command, start_command }
import ../main { refusal, talk, with_tool }

test "the help" with scenarios {
  expected = """
    usage: quake [options] [SCRIPT]
    Cranks a row of spring-linked blocks until they slip, and prints the record.
      --only NAME  print just this part of the record (one of traces, catalog, layers, log)
      --whole-mm   print the catalog's movements and final offsets in whole millimetres
      -h, --help

    """
  args = each("--help", "-h", "lone --help")
  with_tool(() => {
    expect run_command(args) == CommandResult { stdout: expected }
  })
}

test "--whole-mm takes no value" with scenarios {
  with_tool(() => {
    expect run_command("lone --whole-mm=1")
      == refusal(2, "--whole-mm doesn't take a value (see --help)")
  })
}

test "a reader that goes away ends the tool with 141" with scenarios {
  with_tool(() => {
    process = start_command("lone")
    process.close_output()
    expect process.wait_for_exit(1m) == 141
  })
}

test "each kind of mistake has its message and its exit code" with scenarios {
  with_tool(() => {
    expect run_command("missing") == refusal(2, `"missing": no such file or folder`)
    expect run_command("", input: "blocks 2\nblock 3")
      == refusal(1, "line 2: the block has to be from 1 to 2")
    too_high =
      "blocks 1\ntrench on 1\nsediment 1m/y\nwait 1000000y\nerode 1m\nwait 1y\ncrank 1mm over 1s\n"
    expect run_command("", input: too_high)
      == refusal(1, "line 7: the ground would rise past 1000km")
    scenarios.write_file("binary", [u8(255)])
    expect run_command("binary") == refusal(1, "line 1: this line isn't UTF-8 text")
  })
}

// This mast's sway would pass 20 µm, but stops dead at 15 µm.
test "a limit too small for the swaying to honour is refused on its line" with scenarios {
  input = each(
    "blocks 1 mass 1kg spring 10000N/m grip 0.5N sliding 50%\n"
      + "tower Mast on 1 period 50ms limit 20um\ncrank 51um over 1d\n",
    "blocks 1\ntower Mast on 1 limit 199um\ncrank 70mm over 1min\n",
  )
  with_tool(() => {
    expect run_command("", input: input) == refusal(1, "line 2: limit has to be from 200um to 1m")
  })
}

// An editor that saves in Windows-1252 writes a degree sign as this one byte.
test "a script that isn't UTF-8 is refused with the line at fault" with scenarios {
  with_tool(() => {
    scenarios.write_file("dip", concat(["blocks 1\n# a dip of 45", [u8(0xb0)], "\nwait 1s\n"]))
    expect run_command("dip") == refusal(1, "line 2: this line isn't UTF-8 text")
  })
}

type HighByte = u8 where it >= 0x80

test "a stray byte is refused, on whichever line it is" (byte: HighByte, place: u16)
    with scenarios {
  at = Int(place) % (talk.size + 1)
  line = 1 + talk[..at].count("\n")
  with_tool(() => {
    scenarios.write_file("damaged", concat([talk[..at], [byte], talk[at..]]))
    expect run_command("damaged") == refusal(1, "line {line}: this line isn't UTF-8 text")
  })
}
