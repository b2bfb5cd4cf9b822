// The proposal that's on the table, and how it stands. history.stet changes it.
import router
import ../atlas/appraisal { Appraisal }
import ../atlas/atlas { Frontier }
import ../rules/territory { Territory }
import ./press
import ./saved_proposals

pub live frontier = Frontier.from_name(router.query("sheet") else "") else :merrow
pub live sheet = @frontier.sheet()

// This leaves out a press that's still held.
pub live settled: Territory = saved_proposals.load(@frontier)

pub live owners: Territory = press.owners else @settled
pub live appraisal = Appraisal(@sheet, @owners)
pub live survey = @appraisal.survey
pub live cut_off = @appraisal.cut_off
pub live census = @sheet.census()
pub live accounts = @appraisal.accounts
pub live findings = @appraisal.findings
pub live is_agreed = @appraisal.is_agreed
pub live is_changed = @owners != @sheet.old_owners
