// Why a run won't use a file.

pub data Unfit { name: Text, flaw: Flaw }

pub table Flaw | message: LogLine {
  damaged      | "is damaged, or isn't a record of a run"
  in_use       | "is being used by another run"
  serves_twice | "can't be the record as well as the entries, the output or the rejects"
  takes_log    | "is also standard error, so messages would spoil it"
  not_regular  | "isn't a regular file, which --resume needs"
  renamed      | "isn't the name that this result file had before"
  edited       | "has been cut or edited in the lines that are already done"
  not_empty    | "isn't empty, though the record's run never had a result"
  added_to     | "has been added to since the last run ended"
}

pub fn Unfit.message(self) -> LogLine { "{@name} {@flaw.message}" }
