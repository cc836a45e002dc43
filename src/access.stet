// Who may do what. Handlers don't test the caller themselves.
import server/verbs

pub const operator_role = 2

pub type Operator = verbs.HasRole<Text, operator_role>
