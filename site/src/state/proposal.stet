// The proposal that's on the table.
import ../atlas/merrow
import ../rules/survey { Survey }

pub live sheet = merrow.map
pub live survey = Survey(@sheet.old_owners)
