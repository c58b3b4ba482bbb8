import settings
import server/scenarios { Behavior, Peers, run_command, set_peer, set_peer_behavior }
import ./config { Config }
import ./fake_company { Company, Employee, with_company }

with scenarios
with Peers = Company {}

// A program that prints Dana's line, supposing that Zoe and Tess have been asked.
fn print_line() -> u8 {
  {
    addresses = settings.load(() => settings.read_json<Config>("company.json"))
    api = config.connect("directory", addresses.directory, "tokens/directory")
    line = Directory { api }.chart("dana", ["zoe", "tess"]).colleagues
    Console.print(line.map(person => person.id).join(" "))
    0
  } catch _ {
    1
  }
}

test "the line is reports, teammates, and then the managers upward" {
  with_company(print_line, () => { expect run_command("").stdout == "ravi tess meg vic\n" })
}

test "somebody who was asked stays in the line after a reorganization" {
  with_company(print_line, () => {
    Peers.staff.push(Employee { id: "zoe", manager: "vic" })
    expect run_command("").stdout == "ravi tess meg vic zoe\n"
  })
}

test "a cycle in the chart has each colleague once, and never the leaver" {
  with_company(print_line, () => {
    Peers.staff[0].manager = each("vic", "meg", "dana", "ravi")
    expect run_command("").stdout.words().list().sorted() == ["meg", "ravi", "tess", "vic"]
  })
}

test "the line ends at a manager who has gone" {
  with_company(print_line, () => {
    Peers.staff.retain(person => person.id != "vic")
    expect run_command("").stdout == "ravi tess meg\n"
  })
}

test "a directory in trouble isn't taken for an empty chart" {
  with_company(print_line, () => {
    set_peer("directory", :status(each(404, 500)))
    expect run_command("").exit_code == 1
  })
}

test "a list of reports that's unfinished or partial isn't taken for an empty one" {
  with_company(print_line, () => {
    behavior = Behavior {
      path: "/people/meg/reports",
      response: :status(each(202, 206)),
      body: "[]",
    }

    set_peer_behavior("directory", behavior)
    expect run_command("").exit_code == 1
  })
}

test "a reply about somebody else isn't used" {
  with_company(print_line, () => {
    body = `{"id":"ravi","status":"active"}`
    path = each("/people/vic", "/people/zoe")
    set_peer_behavior("directory", Behavior { path, response: :status(200), body })
    expect run_command("").exit_code == 1
  })
}

type Name = vic | meg | ravi | omar | ann | lee

// Somebody who has gone is still named as the manager of their reports.
data Post { manager: Name?, reports_to_dana: Bool, has_gone: Bool }

test "in any chart, the line has reports, teammates and the managers who can be found, in order" (
  danas_manager: Name?,
  posts: [Post; 6],
) {
  with_company(print_line, () => {
    dana = Employee { id: "dana", manager: danas_manager?.name }
    var others = List<Employee>()
    for at, post in posts {
      manager: Text? = if post.reports_to_dana { "dana" } else { post.manager?.name }
      if not post.has_gone { others.push(Employee { id: Name.all[at].name, manager }) }
    }

    Peers.staff = [dana] + others
    var line = others.filter(each => each.manager == "dana")
      + others.filter(each => each.manager is not none and each.manager == dana.manager)
    var above = copy dana.manager
    for _ in others {
      manager = others.first_where(each => each.id == above) else break
      line.push(manager)
      above = manager.manager
    }

    expect run_command("").stdout == Set.of(line.map(each => each.id)).keys().join(" ") + "\n"
  })
}
