// The people of Larkspur, a made-up company. A person is a case of `Person` and never a name, so
// no rule can take one Alex Kim for the other.
import json { Json }
import text_search
import ../rules/quiet_hours { QuietHours, never_quiet, quiet }
import ./groups { Group }

pub table City | title: Str  | zone: Str {
  seattle      | "Seattle"   | "America/Los_Angeles"
  new_york     | "New York"  | "America/New_York"
  sao_paulo    | "São Paulo" | "America/Sao_Paulo"
  lisbon       | "Lisbon"    | "Europe/Lisbon"
  lagos        | "Lagos"     | "Africa/Lagos"
  berlin       | "Berlin"    | "Europe/Berlin"
  bengaluru    | "Bengaluru" | "Asia/Kolkata"
  seoul        | "Seoul"     | "Asia/Seoul"
  sydney       | "Sydney"    | "Australia/Sydney"
}

pub table Person  | full_name: Str    | role: Str              | team: Group | city: City | quiet_hours: QuietHours {
  alex_infra      | "Alex Kim"        | "Reliability engineer" | :infra      | :seoul     | quiet(22, 8)
  bola            | "Bola Adeyemi"    | "Infrastructure lead"  | :infra      | :lagos     | quiet(21, 7)
  greta           | "Greta Lindqvist" | "Database engineer"    | :infra      | :berlin    | quiet(19, 8)
  hank            | "Hank Morrow"     | "Network engineer"     | :infra      | :seattle   | never_quiet
  ines            | "Inês Carvalho"   | "Security lead"        | :security   | :lisbon    | quiet(22, 7)
  yusuf           | "Yusuf Demir"     | "Security engineer"    | :security   | :berlin    | quiet(23, 9)
  ruth            | "Ruth Abara"      | "Outside auditor"      | :security   | :new_york  | quiet(18, 9)
  chloe           | "Chloé Martin"    | "Web lead"             | :web        | :berlin    | quiet(20, 8)
  dev             | "Dev Malhotra"    | "Web engineer"         | :web        | :bengaluru | quiet(23, 9)
  owen            | "Owen Price"      | "Web engineer"         | :web        | :sydney    | quiet(19, 7)
  sam             | "Sam Okafor"      | "Web engineer"         | :web        | :lagos     | quiet(22, 7)
  jiwoo           | "Jiwoo Park"      | "iOS engineer"         | :ios        | :seoul     | quiet(23, 8)
  lucas           | "Lucas Ferreira"  | "iOS engineer"         | :ios        | :sao_paulo | quiet(22, 8)
  tess            | "Tess Walker"     | "Mobile lead"          | :ios        | :seattle   | quiet(21, 7)
  arjun           | "Arjun Rao"       | "Android engineer"     | :android    | :bengaluru | quiet(22, 8)
  femi            | "Femi Balogun"    | "Android engineer"     | :android    | :lagos     | quiet(21, 8)
  zoe             | "Zoë Becker"      | "Android engineer"     | :android    | :berlin    | quiet(20, 8)
  priya           | "Priya Nair"      | "Payments lead"        | :payments   | :bengaluru | quiet(22, 7)
  tomas           | "Tomás Rocha"     | "Payments engineer"    | :payments   | :lisbon    | quiet(23, 8)
  mei             | "Mei Tanaka"      | "Payments engineer"    | :payments   | :sydney    | quiet(20, 7)
  jonas           | "Jonas Weber"     | "Fraud analyst"        | :payments   | :berlin    | quiet(21, 7)
  alex_ux         | "Alex Kim"        | "Product designer"     | :ux         | :new_york  | quiet(22, 8)
  amara           | "Amara Eze"       | "Design lead"          | :ux         | :lagos     | quiet(21, 7)
  leo             | "Leo Fontaine"    | "Researcher"           | :ux         | :lisbon    | quiet(20, 9)
  samira          | "Samira Aziz"     | "Content designer"     | :ux         | :seattle   | quiet(22, 7)
  hana            | "Hana Seo"        | "Brand designer"       | :brand      | :seoul     | quiet(21, 8)
  otto            | "Otto Brandt"     | "Agency illustrator"   | :brand      | :berlin    | quiet(18, 9)
  wren            | "Wren Ellis"      | "Copywriter"           | :brand      | :new_york  | quiet(23, 8)
  nadia           | "Nadia Haddad"    | "Product manager"      | :product    | :lisbon    | quiet(22, 8)
  marcus          | "Marcus Bell"     | "Head of product"      | :product    | :new_york  | quiet(22, 6)
  kavya           | "Kavya Iyer"      | "Product analyst"      | :product    | :bengaluru | quiet(21, 8)
  maria_lisbon    | "Maria Silva"     | "Support lead"         | :support    | :lisbon    | quiet(20, 8)
  maria_sao_paulo | "Maria Silva"     | "Support agent"        | :support    | :sao_paulo | quiet(21, 8)
  noah            | "Noah Reyes"      | "Night support"        | :support    | :seattle   | quiet(9, 17)
  isla            | "Isla Murray"     | "Support agent"        | :support    | :sydney    | quiet(22, 7)
  carmen          | "Carmen Ortiz"    | "Sales lead"           | :sales      | :new_york  | quiet(21, 7)
  rafael          | "Rafael Costa"    | "Account manager"      | :sales      | :sao_paulo | quiet(20, 8)
  minho           | "Minho Choi"      | "Account manager"      | :sales      | :seoul     | quiet(22, 8)
  edith           | "Edith Novak"     | "Finance lead"         | :finance    | :berlin    | quiet(19, 7)
  victor          | "Victor Lam"      | "Accountant"           | :finance    | :seattle   | quiet(20, 8)
}

pub Person is Json

// The person who's at the keyboard.
pub const writer = Person.nadia

// A guest can read only the channels that they've been added to, even among the public ones.
pub fn Person.is_guest(self) -> Bool { self is :ruth | :otto }

pub table muted_groups(person: Person) -> List<Group> {
  :greta or :dev => [:engineering]
  :jonas         => [:checkout]
  :zoe           => [:android, :mobile]
  :leo           => [:design]
  :carmen        => [:leads]
  else           => []
}

// A name that nobody else has. Namesakes get their team after it, or their city if they share that.
pub fn Person.label(self) -> Str { labels[Int(self)] }

pub fn Person.has_namesake(self) -> Bool { @label() != @full_name }

const labels: List<Text> = Person.all.map(distinct_name)

fn distinct_name(person: Person) -> Text {
  name = text_search.fold(person.full_name)
  namesakes =
    Person.all.filter(other => other != person and text_search.fold(other.full_name) == name)
  if namesakes.is_empty() { return person.full_name }
  shares_team = namesakes.any(other => other.team == person.team)
  "{person.full_name} ({if shares_team { person.city.title } else { person.team.title }})"
}
