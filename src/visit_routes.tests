import server/scenarios { TestClient, move_clock }
import ./scenes { Site, appoint_caretaker, send, set_up_site, with_server }

with scenarios

fn addresses(caretaker: TestClient, query: Str = "") -> List<Text> {
  list = caretaker.get("/visit-list{query}")
  List.filled_by(list.int_at("houses.size"), i => list.text_at("houses.{i}.address"))
}

fn report_all(site: Site, temperature: F64) {
  for monitor in [site.outdoors, site.indoors] {
    expect send(monitor, temperature, 50.0).status() == 200
  }
}

test "the list ranks houses by urgency, and leaves out those that are well" {
  with_server(() => {
    (well, quiet, frozen) = (set_up_site("ann"), set_up_site("bo"), set_up_site("cy"))
    ken = appoint_caretaker(well.registrar, "ken").client
    for site in [well, quiet, frozen] { report_all(site, 15.0) }
    expect addresses(ken) == []

    move_clock(2h)
    report_all(well, 15.0)
    report_all(frozen, -2.0)
    expect addresses(ken) == ["cy's house", "bo's house"]
    expect addresses(ken, "?limit=1") == ["cy's house"]
    expect addresses(ken, "?skip=1") == ["bo's house"]
    expect addresses(ken, "?skip=9") == []

    list = ken.get("/visit-list?skip=1")
    expect list.int_at("total") == 2 and list.text_at("houses.0.condition") == "unknown"
    expect list.text_at("houses.0.concerns.0.kind") == "silent"
    expect well.owner.get("/visit-list").status() == 403
  })
}

test "the longer a house is silent, the higher it is" {
  with_server(() => {
    (ann, bo) = (set_up_site("ann"), set_up_site("bo"))
    report_all(bo, 15.0)
    move_clock(5h)
    report_all(ann, 15.0)
    move_clock(2h)
    expect addresses(ann.registrar) == ["bo's house", "ann's house"]
  })
}
