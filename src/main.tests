// These tests run the real main on a simulated machine.
import server/scenarios { CommandResult, run_command }

const house: [u8] = embed "../examples/house.json"

const house_plan = """
  4 bays, 4 lifts and 8 ties. Sizes are in mm, from the wall's left end and the ground.

  Bays          2500 2500 2500 2500
  Standards at  -400 2100 4600 7100 9600
  Lifts         2000 1500 2000 2000
  Decks at      2000 3500 5500 7500
  Overhang      400 left, 0 right, 100 on top

  Standards at  Ties at  Heights
          2100     2100  3500 5500
          4600     4600  3500 5500
          7100     6800  3500 5500
          9600     9500  3500 5500

  Count  Part
     30  standard 2000
     20  transom
     10  standard 1500
     32  ledger 2500
     32  guardrail 2500
     64  board 2500
     10  base jack
      5  sole board
      8  tie tube
      8  ring bolt
     16  coupler

  """

fn with_tool(scene: fn()) {
  scenarios.run(main, autostart: false, files: [("house.json", house.utf8_lossy())], scene)
}

test "a job is planned from a file or from standard input" with scenarios {
  with_tool(() => {
    expected = CommandResult { stdout: house_plan }
    expect run_command("house.json") == expected
    expect run_command("-", input: house.utf8_lossy()) == expected
  })
}

test "a job that can't be read exits with 2" with scenarios {
  with_tool(() => {
    expect run_command("x")
      == CommandResult { exit_code: 2, stderr: "scaffold: \"x\": no such file or folder\n" }
    expect run_command("-", input: `{}`)
      == CommandResult { exit_code: 2, stderr: "scaffold: \"wall\": is needed\n" }
  })
}

test "a job with no layout exits with 1, and says what's in the way" with scenarios {
  tight = house.utf8_lossy().replace(`"across": 4000, "up": 4000`, `"across": 3000, "up": 2000`)
  explanation = """
    No layout works. However the bays and lifts are arranged, ties can't be at most
    3000 mm apart across and 2000 mm up, and stay 100 mm clear of this opening:
      shop window: 2900 to 6000 across, 600 to 2400 up
    A tie has to be within 300 mm of its standard.
    The scaffold may be at most 600 mm over at each end, and at most 1000 mm over on top.

    """
  with_tool(() => {
    expect run_command("-", input: tight) == CommandResult { exit_code: 1, stdout: explanation }
  })
}

test "a total that's too large to count exits with 2" with scenarios {
  huge = house.utf8_lossy().replace(`"coupler": 2`, `"coupler": 9223372036854775807`)
  with_tool(() => {
    expect run_command("-", input: huge) == CommandResult {
      exit_code: 2,
      stderr: "scaffold: the total for \"coupler\" is too large to count\n",
    }
  })
}

test "a bay that lists its standards exits with 2" with scenarios {
  doubled = house.utf8_lossy().replace(`"board 2500": 4`, `"standard 2000": 4`)
  with_tool(() => {
    expect run_command("-", input: doubled) == CommandResult {
      exit_code: 2,
      stderr: "scaffold: leave \"standard 2000\" out of each bay's parts, "
        + "since standards are counted for you\n",
    }
  })
}

test "a lift that lists standards in its pair_parts exits with 2, and says where" with scenarios {
  job = `{"wall": {"length": 10000, "height": 5900}, "openings": [], "overhang": {"side": 0},`
    + `"bays": [{"length": 2500, "parts": {}}], "ties": {"across": 4000, "up": 4000},`
    + `"lifts": [{"height": 1500}, {"height": 2000, "pair_parts": {"NAME": 2}}]}`
  name = each("standard 2000", "standard 1500")
  with_tool(() => {
    expect run_command("-", input: job.replace("NAME", name)) == CommandResult {
      exit_code: 2,
      stderr: "scaffold: leave \"{name}\" out of the pair_parts of the lift of 2000, "
        + "since standards are counted for you\n",
    }
  })
}

test "--json prints the plan or the obstacle on one line" with scenarios {
  small = `{"wall": {"length": 2000, "height": 3000}, "openings": [], "lifts": [{"height": 2000}],`
    + `"bays": [{"length": 2000, "parts": {"board": 4}}], "ties": {"across": 4000, "up": 4000}}`
  plan = `{"plan":{"layout":{"standards":[0,2000],"levels":[0,2000,4000],"tie_lines":[`
    + `{"standard":0,"x":100,"heights":[2000]},{"standard":1,"x":1900,"heights":[2000]}]},`
    + `"parts":{"standard 2000":8,"board":8,"wall tie":2},"beams":[]}}`
  with_tool(() => {
    expect run_command("--json -", input: small) == CommandResult { stdout: "{plan}\n" }
    expect run_command("--json -", input: small.replace(`"up": 4000`, `"up": 1999`))
      == CommandResult { exit_code: 1, stdout: `{"obstacle":{"spacing_up_too_tight":2000}}` + "\n" }
  })
}

test "--json gives a blamed stretch whole, and one with no width exits with 2" with scenarios {
  job = `{"wall": {"length": 7500, "height": 5900}, "openings": [], "lifts": [{"height": 2000}],`
    + `"bays": [{"length": 2500, "parts": {}}], "ties": {"across": 4000, "up": 4000},`
    + `"overhang": {"side": 0}, "keep_clear": [{"name": "door", "left": 2499, "width": 1001}]}`
  obstacle = `{"obstacle":{"cannot_keep_clear":{"stretches":[`
    + `{"name":"door","left":2499,"width":1001,"headroom":0}],"openings":[]}}}`
  with_tool(() => {
    expect run_command("--json -", input: job)
      == CommandResult { exit_code: 1, stdout: "{obstacle}\n" }
    expect run_command("--json -", input: job.replace("1001", "0")) == CommandResult {
      exit_code: 2,
      stderr: "scaffold: \"keep_clear[0].width\": must be 1 to 10000000\n",
    }
  })
}

// A job for a wall of 10000 with no side overhang, bays of 2500 and lifts of 2000.
fn plain_job(height: Int, openings: [Str]) -> Text {
  `{"wall": {"length": 10000, "height": `
    + "{height}"
    + `}, "overhang": {"side": 0},`
    + `"bays": [{"length": 2500, "parts": {}}], "lifts": [{"height": 2000}],`
    + `"ties": {"across": 4000, "up": 4000}, "openings": [`
    + openings.join(",")
    + "]}"
}

test "of two openings that each block a job, the lower is blamed, in either order" with scenarios {
  lower = `{"name":"lower","left":0,"bottom":1000,"width":10000,"height":4500}`
  upper = `{"name":"upper","left":0,"bottom":9000,"width":10000,"height":4500}`
  job = plain_job(15900, each([lower, upper], [upper, lower]))
  with_tool(() => {
    expect run_command("--json -", input: job)
      == CommandResult { exit_code: 1, stdout: `{"obstacle":{"blocked_by":[` + lower + "]}}\n" }
  })
}

test "--json gives an obstacle that has no details as just its name" with scenarios {
  with_tool(() => {
    expect run_command("--json -", input: plain_job(1800, []))
      == CommandResult { exit_code: 1, stdout: `{"obstacle":"no_lift_meets_wall"}` + "\n" }
  })
}
