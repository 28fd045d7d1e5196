// The homeowners form and its notes, from sample.stet.
import server/scenarios { TestClient }
import ../../share/questions { Answer, no, yes }
import ../quotes { Customer }
import ../sample
import ./accounts { invited, joined }
import ./agents { answer, refer }
import ./underwriters { approve }

pub const cost = 2
pub const roof_age = 3
pub const roof = 4
pub const pool = 7
pub const fence = 8

pub const shingle = 1
pub const metal = 2

pub const inspection = "Get a roof inspection before binding"
pub const no_inspection = "No inspection for metal, tile or slate"
pub const worn_out = "We don't write worn-out shingle roofs"
pub const wood_shake = "Refer every wood shake roof"
pub const liability = "Recommend $500,000 of liability cover"
pub const unfenced = "We don't write unfenced pools"
pub const discount = "Offer the claim-free discount"

// Returns an underwriter who has loaded the sample.
pub fn with_sample() -> TestClient {
  (uma, _) = invited("uma", :underwriter)
  uma.send(Server.sample.load())
  uma
}

// A primary home with a wood shake roof and a pool. Weekly clients and Fenced yard are blank.
pub fn start_pat(agent: TestClient) -> Text {
  id = agent.send(Server.quotes.start(Customer { name: "Pat Jones", address: "12 Elm St" }))
  given: List<(Int, Answer)> = [
    (1, :choice(1)), (cost, :number(400_000)), (roof_age, :number(10)), (roof, :choice(4)),
    (5, :choice(no)), (pool, :choice(yes)), (9, :number(0)),
  ]

  for (question_id, it) in given { answer(agent, id, question_id, it) }
  id
}

// Returns an underwriter, an agent, and the id of the agent's approved quote.
pub fn with_pat_approved() -> (TestClient, TestClient, Text) {
  (uma, ann) = (with_sample(), joined("ann"))
  id = start_pat(ann)
  approve(uma, refer(ann, id))
  (uma, ann, id)
}
