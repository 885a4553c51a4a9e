// Everyone whom the records name. They're all made up, and so are their numbers.

pub table Party | title: Str                  | short: Str  | contact: Str               | phone: Str | is_landowner: Bool {
  county        | "Harlow County Highways"    | "County"    | "County dispatch"          | "555-0100" | false
  town          | "Town of Alder"             | "Town"      | "Alder public works"       | "555-0112" | false
  state         | "State DOT, District 4"     | "State"     | "District 4 garage"        | "555-0140" | false
  drainage      | "Drainage District 9"       | "Drainage"  | "District 9 ditch rider"   | "555-0109" | false
  railroad      | "Harlow & Western Railroad" | "Railroad"  | "H&W roadmaster"           | "555-0177" | false
  electric      | "Pine Fork Electric Co-op"  | "Electric"  | "Pine Fork line desk"      | "555-0133" | false
  okafor        | "Okafor Farm"               | "Okafor"    | "Ruth Okafor"              | "555-0151" | true
  lindqvist     | "Lindqvist residence"       | "Lindqvist" | "Per Lindqvist"            | "555-0152" | true
  baptiste      | "Baptiste Orchard"          | "Baptiste"  | "Marie Baptiste"           | "555-0153" | true
  grange        | "Alder Grange Hall"         | "Grange"    | "Grange secretary"         | "555-0154" | true
  quarry        | "Bluestone Quarry"          | "Quarry"    | "Bluestone scale house"    | "555-0155" | true
  yoder         | "Yoder Dairy"               | "Yoder"     | "Amos Yoder"               | "555-0156" | true
  timber        | "Northfall Timber"          | "Northfall" | "Northfall forester"       | "555-0157" | true
  camp          | "Camp Heron"                | "Camp"      | "Camp Heron caretaker"     | "555-0158" | true
  engineer      | "County Engineer"           | "Engineer"  | "County Engineer's office" | "555-0101" | false
}
