// A company for the tests: its services as they behave on a good day. The rules in NOTES.md are
// checked here, at the calls that could break them. It shares no code with the program.
import json { Json }
import server/scenarios { FakeResponse, PeerRequest, Peers, peer_address }

pub data Employee is Json { id: Text, manager: Text? = none, status: Text = "active" }

// Dana is the one who leaves. Ravi reports to her, Tess is her teammate, Meg is their manager, and
// Vic is Meg's.
fn usual_staff() -> List<Employee> {
  [
    Employee { id: "vic" },
    Employee { id: "meg", manager: "vic" },
    Employee { id: "dana", manager: "meg" },
    Employee { id: "tess", manager: "meg" },
    Employee { id: "ravi", manager: "dana" },
  ]
}

pub shared type Company { pub staff: List<Employee> = usual_staff() }

pub Company is Peers {
  fn respond(edit self, request: PeerRequest) -> FakeResponse {
    expect request.header("authorization") == "Bearer token-for-{request.peer}"
    @respond_as_directory(request)
  }
}

pub fn Company.is_suspended(self, id: Str) -> Bool {
  @staff.any(person => person.id == id and person.status == "suspended")
}

fn Company.respond_as_directory(edit self, request: PeerRequest) -> FakeResponse {
  [method, "people", id, ..] = request.route else return FakeResponse { status: 404 }
  edit person = @staff.first_where(each => each.id == id.lower_ascii())
    else return FakeResponse { status: 404 }
  if method == "POST" { person.status = "suspended" }
  FakeResponse { body: json.encode(person) }
}

// Runs a story on a machine that's set up to call the company's services.
pub fn with_company(main: concurrent fn() -> u8, story: fn()) {
  config = json.object().put("directory", peer_address("directory")).finish()
  scenarios.run(
    main,
    autostart: false,
    files: [("company.json", config), ("tokens/directory", "token-for-directory")],
    story,
  )
}
