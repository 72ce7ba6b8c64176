// The program's state. This module knows nothing about the screen.

pub data App { line: Text = "" }

pub fn App.new() -> App { App {} }
