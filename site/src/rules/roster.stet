// The finalists, in the order of their lanes. They're all invented.
import ./course { Lane }

pub table Entry | goat: Str          | jockey: Str       | surname: Str | silk: Literal | trim: Literal {
  speaker       | "Madam Speaker"    | "Kerwin Baptiste" | "Baptiste"   | "#ffcf1f"     | "#d81e34"
  just_now      | "Just Now"         | "Akil Quashie"    | "Quashie"    | "#d6157f"     | "#ffffff"
  behaviour     | "No Behaviour"     | "Dexter Sandy"    | "Sandy"      | "#1d56e0"     | "#bdf6ff"
  evidence      | "Ate the Evidence" | "Jabari Moore"    | "Moore"      | "#ff8419"     | "#38126b"
}

pub fn in_lane(lane: Lane) -> Entry { Entry.all[lane] }

// The number that the goat wears.
pub fn Entry.number(self) -> Int { Int(self) + 1 }
