// Larkspur's groups. They nest, and both a person and a group can be in several.
import json { Json }
import ./people { Person }

// A group is mentioned by its case's name. Each comes before the groups that it holds.
pub table Group | title: Str {
  engineering   | "All of engineering"
  checkout      | "Checkout launch crew"
  platform      | "Platform"
  infra         | "Infra"
  security      | "Security"
  apps          | "Web and mobile apps"
  web           | "Web"
  mobile        | "Mobile apps"
  ios           | "iOS"
  android       | "Android"
  payments      | "Payments"
  design        | "All of design"
  ux            | "UX"
  brand         | "Brand"
  product       | "Product"
  customers     | "Support and sales"
  support       | "Support"
  sales         | "Sales"
  finance       | "Finance"
  leads         | "Team leads"
  oncall        | "On call this week"
}

pub Group is Json

pub table subgroups(group: Group) -> List<Group> {
  :engineering => [:platform, :apps, :payments]
  :checkout    => [:payments]
  :platform    => [:infra, :security]
  :apps        => [:web, :mobile]
  :mobile      => [:ios, :android]
  :design      => [:ux, :brand]
  :customers   => [:support, :sales]
  else         => []
}

// The people whom a group draws from other teams.
table borrowed(group: Group) -> List<Person> {
  :checkout => [:nadia, :alex_ux, :chloe]
  :leads    => [:bola, :ines, :chloe, :tess, :priya, :amara, :marcus, :maria_lisbon, :carmen, :edith]
  :oncall   => [:hank, :alex_infra, :yusuf, :tomas]
  else      => []
}

pub fn Group.has_directly(self, person: Person) -> Bool {
  person.team == self or borrowed(self).has(person)
}

// The nesting again, from the inside out and to every depth. It's kept apart from `subgroups`, so a
// slip in either fails the proof.
spec fn Group.holds(self, inner: Group) -> Bool {
  self == inner or match inner {
    :platform | :apps => self == :engineering
    :payments => self is :engineering | :checkout
    :infra | :security => self is :platform | :engineering
    :web | :mobile => self is :apps | :engineering
    :ios | :android => self is :mobile | :apps | :engineering
    :ux | :brand => self == :design
    :support | :sales => self == :customers
    else => false
  }
}

pub fn Group.has(self, person: Person) -> Bool {
  decreases Group.all.size - Int(self)
  claim terminates
  claim result == any inner: Group { @holds(inner) and inner.has_directly(person) }

  @has_directly(person) or subgroups(self).any(inner => inner.has(person))
}

pub fn Group.members(self) -> List<Person> {
  claim every person: Person { result.has(person) == @has(person) }

  Person.all.filter(person => @has(person))
}

// The groups that lead from this one down to the person. It's empty if they aren't in it.
pub fn Group.path_to(self, person: Person) -> List<Group> {
  claim result.is_empty() == not @has(person)
  claim if result.last() is some(innermost) { result[0] == self and innermost.has_directly(person) }
  claim every step in 1..result.size { subgroups(result[step - 1]).has(result[step]) }

  if @has_directly(person) { return [self] }
  inner = subgroups(self).first_where(group => group.has(person)) else return []
  [self] + inner.path_to(person)
}
