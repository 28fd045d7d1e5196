// A form of two questions, for a scene that posts its own notes.
import server/scenarios { TestClient }
import ../../share/conditions { Condition, Range }
import ../questionnaire
import ./accounts { invited }
import ./underwriters { asking, number, one_of }

// Returns an underwriter who has set up two questions: 1 is the roof's age, and 2 its material.
pub fn with_roof_form() -> TestClient {
  (uma, _) = invited("uma", :underwriter)
  _ = uma.send(Server.questionnaire.add(asking("Roof age", number(0, 100))))
  _ = uma.send(Server.questionnaire.add(asking("Material", one_of(["Shingle", "Metal", "Slate"]))))
  uma
}

pub fn aged(low: Int?, high: Int? = none) -> Condition {
  Condition { question: 1, test: :range(Range { low, high }) }
}

pub fn made_of(ids: [Int]) -> Condition { Condition { question: 2, test: :one_of(ids) } }
