// What the tests generate: the actions of a history, and the questions to ask about it.
import ./plain { companies, Paper, Progress, Project, Secret, Team, Who }

// Days before a scene starts, and days around its start.
pub type PastDay = Int where 0 <= it <= 2
type NearDay = Int where 2 <= it <= 6

// One, two or three of them, which needn't differ.
pub data Few<T> { first: T, second: T?, third: T? }

pub fn Few.list<T: Copy + Plain>(self) -> List<T> {
  [some(@first), @second, @third].filter_map(it => it)
}

type Limit = Int where 1 <= it <= 3
type Chosen = List<Secret> where it.size <= 3
pub data Query { facts: Chosen, team: Team?, limit: Limit? }

pub type Firm = acme | bolt | core

pub fn codes(firms: Few<Firm>) -> List<Text> { firms.list().map(it => companies[Int(it)]) }

pub data Search { who: Who?, firm: Firm?, progress: Progress? }
pub data Opening { firms: Few<Firm>, team: Team?, free: Bool? }

pub type Action =
  | brief(Few<Who>, Few<Secret>, PastDay?)
  | join(Who, Project)
  | bring_on(Who, Paper, then_opens: Bool)
  | leave(Who, Project)
  | open(Who, Paper)
  | recall(Paper)
  | announce(Few<Secret>, PastDay?, confirm_date: Bool?)
  | declare_stale(Few<Secret>)
  | strike(u8, is_whole: Bool)
  | withdraw(u8, is_whole: Bool)
  | forecast(Few<Secret>, NearDay?)
  | abandon(Project, NearDay?)
  | disable_or_enable(Who)
  | suggest(Project, Query)
  | assign(Who, Few<Firm>)
  | end(u8)
  | hand_over(u8, Who)
  | next_day
  | crash

pub type Actions = List<Action> where it.size <= 24
