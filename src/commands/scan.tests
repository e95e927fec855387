// What scan counts and prints. test/scan.sh has the long scans.
import server/scenarios { run_command, write_file }
import ../main { glow, scan_report, with_tool }

test "scan reports what the lights got" with scenarios {
  with_tool(() => {
    expect run_command("scan fill --frames 6 --fault open:AB")
      == scan_report(frames: "6", uneven: "1", missing: "6", ghosts: "80")
  })
}

test "scan takes the swarm by default" with scenarios {
  with_tool(() => {
    expect run_command("scan --frames 300") == run_command("scan swarm --frames 300")
  })
}

test "scan counts a sheet's lights" with scenarios {
  with_tool(() => {
    write_file("glow.cues", glow)
    expect run_command("scan --cues glow.cues --frames 200")
      == scan_report(frames: "200", exact: "8,576")

    expect run_command("scan --cues glow.cues --frames 200 --fault open:AB").stdout
      .contains("requested but dark: 80\n")
  })
}

test "scan compares each light with its dimmed level" with scenarios {
  with_tool(() => {
    expect run_command("scan fill --frames 6 --brightness 50")
      == scan_report(frames: "6", exact: "7")
  })
}

// At full brightness AB outlasts AC, so its current strays. At 1% they go off together.
test "a scan's fault acts on the dimmed picture" with scenarios {
  with_tool(() => {
    write_file("near.cues", "length 1\n0 AB=200 AC=190\n")
    arguments = "scan --cues near.cues --frames 1 --fault open:AB"
    expect run_command(arguments).stdout.ends_with("ghost glows: 15\n")
    expect run_command("{arguments} --brightness 1").stdout.ends_with("ghost glows: 0\n")
  })
}
