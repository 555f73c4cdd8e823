import ../share/setup { Question }

// A case of two questions, with Bo, Cy and Di on its panel.
pub fn draft_by(clerk_id: Str) -> Case {
  setup = Setup {
    title: "Marsh v. Tern Ferries",
    questions: [Question { id: 1, text: "A contract?" }, Question { id: 2, text: "A breach?" }],
    panel: ["bo", "cy", "di"].filter(id => id != clerk_id).map(id => Text(id)),
  }

  Case { clerk_id, setup, created_at: Moment.epoch() }
}
