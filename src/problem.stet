// Something that stops a run. The message is for the operator.
pub data Problem { message: Text }

pub Problem is Shown {
  fn text(self) -> Text { @message }
}
