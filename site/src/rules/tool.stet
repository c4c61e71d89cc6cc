import fields
import json { Json }
import ./tooling { ToolId }

// The number that a program calls a tool by, as in T12.
pub type ToolNumber = Int where 1 <= it <= 99_999, "A tool's number is from 1 to 99999."

pub data Tool { id: ToolId, number: ToolNumber, name: Text }

pub Tool is Json
pub Tool is fields.Fields

pub fn Tool.code(self) -> Text { "T{@number}" }

pub fn Tool.label(self) -> Text { "{@code()} · {@name}" }
