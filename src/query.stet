// Values that several routes read from the query.

// A plain Bool would take other words too, such as 1.
pub data TrueOrFalse { is_true: Bool }

pub TrueOrFalse is Shown {
  fn text(self) -> Text { "{@is_true}" }
}

pub TrueOrFalse is FromText {
  misfit = "has to be true or false"

  fn read(text: Str) -> TrueOrFalse? {
    match text {
      "true" => TrueOrFalse { is_true: true }
      "false" => TrueOrFalse { is_true: false }
      else => none
    }
  }
}
