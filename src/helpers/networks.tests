// The networks that scenes begin with.
import server/scenarios { TestClient }
import ../../share/obstacle { Wording }
import ../obstacles
import ../sharing
import ../shelters
import ./accounts { invited, joined, signed_in }
import ./filing { file_several, report_of }

// The coordinator, who has listed Pets, Curfew and Stairs. Their ids are 1, 2 and 3.
pub fn coordinator_with_list() -> TestClient {
  admin = signed_in("admin")
  for name in ["Pets", "Curfew", "Stairs"] { admin.send(Server.obstacles.add(Wording { name })) }
  admin
}

pub const north = 1
pub const south = 2

// The coordinator, who has listed North and South, as well as Pets, Curfew and Stairs.
pub fn coordinator_with_shelters() -> TestClient {
  admin = coordinator_with_list()
  for name in ["North", "South"] { admin.send(Server.shelters.add(name)) }
  admin
}

// Has the usual obstacles, whose first three are those above, and North and South. Returns the
// coordinator, a worker who is "ann", and North's manager, who is "nora".
pub fn usual_network() -> (TestClient, TestClient, TestClient) {
  (admin, ann) = (signed_in("admin"), joined("ann"))
  admin.send(Server.obstacles.add_usual())
  for name in ["North", "South"] { admin.send(Server.shelters.add(name)) }
  (admin, ann, invited("nora", :manager, shelter: north).0)
}

// Returns the coordinator and a manager, in a network that has these 14 attempts:
//   5  Curfew + Stairs        2 by parties of two
//   4  Pets                   all in 2026
//   2  Pets + Curfew          both by parties of five
//   2  Stairs + Something else
//   1  Curfew
pub fn busy_network() -> (TestClient, TestClient) {
  admin = coordinator_with_list()
  _ = file_several(admin, 1, report_of([2]))
  _ = file_several(admin, 2, report_of([0, 3], on: "2027-02-01"))
  _ = file_several(admin, 2, report_of([1, 2], on: "2027-02-01", party_size: 5))
  _ = file_several(admin, 4, report_of([1], on: "2026-12-31"))
  _ = file_several(admin, 3, report_of([2, 3], on: "2027-02-28"))
  _ = file_several(admin, 2, report_of([2, 3], on: "2027-02-28", party_size: 2))
  admin.send(Server.sharing.update_now(:network))
  (admin, invited("mo", :manager).0)
}

// Returns the coordinator, who has shared these attempts:
//   North                  3 Pets, and 1 Pets + Curfew
//   South                  2 Stairs, and 2 Curfew in 2026
//   No particular shelter  1 Something else
pub fn network_of_shelters() -> TestClient {
  admin = coordinator_with_shelters()
  _ = file_several(admin, 3, report_of([1], shelter: north))
  _ = file_several(admin, 1, report_of([1, 2], shelter: north))
  _ = file_several(admin, 2, report_of([3], party_size: 2, shelter: south))
  _ = file_several(admin, 2, report_of([2], on: "2026-12-31", shelter: south))
  _ = file_several(admin, 1, report_of([0]))
  admin.send(Server.sharing.update_now(:network))
  admin
}

// North has 5 of Pets, 3 of Pets and Curfew, and 2 of Stairs. Returns the coordinator and its
// manager.
pub fn ten_at_north() -> (TestClient, TestClient) {
  (admin, ann) = (coordinator_with_shelters(), joined("ann"))
  _ = file_several(ann, 5, report_of([1], shelter: north))
  _ = file_several(ann, 3, report_of([1, 2], shelter: north))
  _ = file_several(ann, 2, report_of([3], shelter: north))
  (admin, invited("nora", :manager, shelter: north).0)
}
