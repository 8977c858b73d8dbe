// Why a command was refused. A refused command changes nothing.

pub type Refusal = usage(Text) | name_taken | village_full

pub fn Refusal.explain(self) -> Text {
  match self {
    :usage(form) => "it goes like this: {form}"
    :name_taken => "a household already has that name."
    :village_full => "every cottage in the village is taken."
  }
}
