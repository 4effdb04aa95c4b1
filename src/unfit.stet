// What's wrong with a file, so that a run won't begin or can't go on.

pub data Unfit { name: Text, flaw: Flaw }

pub type Flaw =
  // The files were badly chosen.
  | same_file
  | serves_twice
  | takes_log
  | not_regular
  // A run that begins at the top can't have this result file.
  | being_written
  | would_overwrite
  // The record, or a result file that it describes, can't be carried on from.
  | in_use
  | damaged
  | renamed
  | edited
  | not_empty
  | added_to
  // Another program has meddled with a result file during the run, which its lock doesn't prevent.
  | spoiled
  | displaced

pub fn Unfit.message(self) -> LogLine {
  match @flaw {
    :same_file => "the entries, the output and the rejects have to be three different files"
    :serves_twice => "{@name} can't be the record as well as the entries, the output or the rejects"
    :takes_log => "{@name} is also standard error, so messages would spoil it"
    :not_regular => "{@name} isn't a regular file, which --resume needs"
    :being_written => "another run is writing to the output or the reject file"
    :would_overwrite => "the output or the reject file isn't empty (--overwrite replaces them)"
    :in_use => "{@name} is being used by another run"
    :damaged => "{@name} is damaged, or isn't a record of a run"
    :renamed => "{@name} isn't the name that this result file had before"
    :edited => "{@name} has been cut or edited in the lines that are already done"
    :not_empty => "{@name} isn't empty, though the record's run never had a result"
    :added_to => "{@name} has been added to since the last run ended"
    :spoiled => "{@name} was changed by another program, so don't rely on what's in it"
    :displaced => "{@name} was moved, removed or replaced, so don't rely on what's there"
  }
}
