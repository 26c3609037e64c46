// The routes for logs that have been uploaded.
import json { Json }
import sql { Row }
import server/row_ids { Id }
import ./access { Logs }
import ./audit { Credits }

pub data AuditedLog {
  id: Id<Logs>,
  design: Text,
  revision: Text,
  uploaded_at: Moment,
  event_count: Int,
  finding_count: Int,
  credits: Credits,
}

pub AuditedLog is Json
pub AuditedLog is Row
