// Simulates long page-remapping hypercalls that the host preempts partway.

pub module

must be proved

import ./call
import ./request

pub type GuestId = request.GuestId
pub type Page = request.Page
pub type Frame = request.Frame
pub type PageTable = request.PageTable
pub type Request = request.Request
pub type Rejection = request.Rejection

pub type Change = call.Change
pub type Ending = call.Ending
pub type CallReport = call.CallReport
