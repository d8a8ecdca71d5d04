// Simulates long page-remapping hypercalls that the host preempts partway. Declare a Scenario and
// run it, or drive a Host from your own guest code. README.md has an example of each.

pub module

// A program that imports the package may say `must not panic` or `must terminate` too. It then has
// to prove that again for this code, and it can't tell that an ordinary function returns when a
// `proved require` calls it. One such call is enough to stop that program's release, even though
// the package's own proofs pass.
//
// So write each `proved require`, and each spec function that it uses, with fields, constants and
// spec functions. That's why there's `Call.is_open` as well as `Call.ending`, and `largest_frame`
// in place of `Frame.max_value()`. test/release.sh fails if one of them slips.
must be proved
must not panic
must terminate

import ./call
import ./cookie
import ./costs
import ./host
import ./request
import ./scenario

pub type GuestId = request.GuestId
pub type Page = request.Page
pub type Frame = request.Frame
pub type PageTable = request.PageTable
pub type Request = request.Request
pub type Rejection = request.Rejection

pub type SlowPage = costs.SlowPage

pub type CallId = call.CallId
pub type Change = call.Change
pub type Ending = call.Ending
pub type CallReport = call.CallReport

pub type Cookie = cookie.Cookie
pub type Reason = cookie.Reason

pub type Host = host.Host
pub type Outcome = host.Outcome
pub type Refusal = host.Refusal
pub type Report = host.Report

pub type Scenario = scenario.Scenario
pub type Step = scenario.Step
pub type Replay = scenario.Replay
pub type BadStep = scenario.BadStep
pub type Problem = scenario.Problem
