// The homeowners form and its notes, from sample.stet.
import server/scenarios { TestClient }
import ../../share/questions { Answer, no, yes }
import ../quotes { Customer }
import ../sample
import ./accounts { invited, joined }
import ./agents { answer, refer }
import ./underwriters { approve }

// The questions' ids.
pub const home_use = 1
pub const cost = 2
pub const roof_age = 3
pub const roof = 4
pub const business = 5
pub const clients = 6
pub const pool = 7
pub const fence = 8
pub const claims = 9

// The ids of the choices for Use of home.
pub const primary_home = 1
pub const second_home = 2
pub const rental = 3

// The ids of the choices for Roof material.
pub const shingle = 1
pub const metal = 2
pub const slate = 3
pub const shake = 4

// The notes' headlines.
pub const inspection = "Get a roof inspection before binding"
pub const no_inspection = "No inspection for metal, tile or slate"
pub const worn_out = "We don't write worn-out shingle roofs"
pub const wood_shake = "Refer every wood shake roof"
pub const endorsement = "Add the home business endorsement"
pub const commercial = "A busy business needs a commercial policy"
pub const shut_off = "Ask for a water shut-off device"
pub const landlord = "Short-term rentals go on the landlord form"
pub const liability = "Recommend $500,000 of liability cover"
pub const unfenced = "We don't write unfenced pools"
pub const loss_history = "Refer with the loss history"
pub const discount = "Offer the claim-free discount"
pub const authority = "This is above your binding authority"

// In the order of their ids.
pub const headlines: List<Text> = [
  inspection,
  no_inspection,
  worn_out,
  wood_shake,
  endorsement,
  commercial,
  shut_off,
  landlord,
  liability,
  unfenced,
  loss_history,
  discount,
  authority,
]

pub fn id_of(headline: Text) -> Int {
  (headlines.find(headline) else panic("it isn't in the sample")) + 1
}

// Returns an underwriter who has loaded the sample.
pub fn with_sample() -> TestClient {
  (uma, _) = invited("uma", :underwriter)
  uma.send(Server.sample.load())
  uma
}

// A primary home with a wood shake roof and a pool. Weekly clients and Fenced yard are blank.
pub fn start_pat(agent: TestClient) -> Text {
  id = agent.send(Server.quotes.start(Customer { name: "Pat Jones", address: "12 Elm St" }))
  given: List<(Int, Answer)> = [
    (home_use, :choice(primary_home)),
    (cost, :number(400_000)),
    (roof_age, :number(10)),
    (roof, :choice(shake)),
    (business, :choice(no)),
    (pool, :choice(yes)),
    (claims, :number(0)),
  ]

  for (question_id, it) in given { answer(agent, id, question_id, it) }
  id
}

// Every question is answered, and notes stand at each of the four levels.
pub const rental_answers: List<(Int, Answer)> = [
  (home_use, :choice(rental)),
  (cost, :number(1_500_000)),
  (roof_age, :number(25)),
  (roof, :choice(shingle)),
  (business, :choice(yes)),
  (clients, :number(9)),
  (pool, :choice(yes)),
  (fence, :choice(yes)),
  (claims, :number(0)),
]

// Returns an underwriter, an agent, and the id of the agent's approved quote.
pub fn with_pat_approved() -> (TestClient, TestClient, Text) {
  (uma, ann) = (with_sample(), joined("ann"))
  id = start_pat(ann)
  approve(uma, refer(ann, id))
  (uma, ann, id)
}
