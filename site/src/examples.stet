// Invented cases, for trying out the count and for a clerk to start from.
import ../../share/findings { Findings }
import ../../share/setup { Question, Setup }

// `bench` has each judge's findings, which are chosen so that the two counts clash.
pub data Example { setup: Setup, bench: List<Findings> }

pub const ferry = Example {
  setup: Setup {
    title: "Marsh v. Tern Ferries",
    facts: "Ida Marsh booked a crossing by telephone, to bring her oysters to the autumn fair. The ferry stayed in port because of fog, and the oysters spoiled. The lower court dismissed her claim, and she appeals.",
    questions: [
      Question { id: 1, text: "Did the telephone call make a contract?" },
      Question { id: 2, text: "Was staying in port a breach?" },
    ],
    needs: :all_of,
  },
  bench: [
    Findings { answers: [:yes, :yes], amount: 9_000 },
    Findings { answers: [:yes, :no], amount: 4_000 },
    Findings { answers: [:no, :yes], amount: 6_500 },
  ],
}

pub const clock = Example {
  setup: Setup {
    title: "Quill v. Borough of Ashby",
    facts: "The borough fined Tobias Quill, a clockmaker, for a shop clock that chimed through the night. He paid under protest, and appeals on three separate grounds.",
    questions: [
      Question { id: 1, text: "Was the bylaw beyond the borough's powers?" },
      Question { id: 2, text: "Was he denied a fair hearing?" },
      Question { id: 3, text: "Was the fine imposed too late?" },
    ],
    needs: :any_of,
  },
  bench: [
    Findings { answers: [:yes, :no, :no], amount: 2_400 },
    Findings { answers: [:no, :yes, :no], amount: 1_800 },
    Findings { answers: [:no, :no, :yes], amount: 600 },
    Findings { answers: [:no, :yes, :no], amount: 1_200 },
    Findings { answers: [:no, :no, :no], amount: 900 },
  ],
}

pub const all: List<Example> = [ferry, clock]
