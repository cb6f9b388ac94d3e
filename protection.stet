// The library, as other projects import it. Start with a Ledger.
pub module

import ./src/contest
import ./src/dubai
import ./src/events
import ./src/ledger
import ./src/money
import ./src/policy
import ./src/shares
import ./src/standing
import ./src/statement

pub type Ledger = ledger.Ledger
pub type Refusal = ledger.Refusal

// The sales office's terms.
pub type Policy = policy.Policy
pub type FormerShare = policy.FormerShare
pub type Days = policy.Days
pub type Pool = shares.Pool
pub type Rate = policy.Rate

// What it records.
pub type Event = events.Event
pub type Action = events.Action
pub type Payout = events.Payout
pub type Dirhams = money.Dirhams
pub type Amount = money.Amount
pub type Price = money.Price
pub type Name = events.Name
pub type Time = dubai.Time
pub type Day = dubai.Day

// The answer.
pub type Standing = standing.Standing
pub type Period = standing.Period
pub type FormerBroker = standing.FormerBroker
pub type Reservation = standing.Reservation
pub type Credit = shares.Credit
pub type Share = shares.Share
pub type Percent = shares.Percent

// The statement of account.
pub type Statement = statement.Statement
pub type Account = statement.Account
pub type Line = statement.Line
pub type Balance = statement.Balance
pub type Total = money.Total
pub type NoCommission = ledger.NoCommission

// The history behind it.
pub type Entry = standing.Entry
pub type Outcome = contest.Outcome
pub type Reason = contest.Reason
pub type Lapse = contest.Lapse
pub type Place = contest.Place
