// What the report says of a folder that's left alone or has to wait, and when that's worth a line.
import ./report { Line, Section }

pub type Remark =
  | unnamed
  | copied
  | moved
  | in_use
  | request_came_with_folder
  | record_lost(has_request: Bool)
  | no_template(NoTemplate)
  | templates_unreadable(is_furnished: Bool)
  | sheet_awaited(sheet: Text, is_furnished: Bool)
  | may_be_copy(CopyWarnings)
  | template_lapsed(template: Text, refusal: Refusal?)
  | failed(Text)

// Why a folder can't be given a template.
pub table NoTemplate | message: Str {
  none_fits          | "no template fits"
  unnamed            | "it's waiting for a name"
  nested             | "a template made it, and a folder above it has the template that fits"
}

// What would still stand in a request's way once a copy has ended.
pub data CopyWarnings { none_fits: Bool = false, request_came_with_folder: Bool = false }

// Why a request doesn't get a furnished folder another template.
pub type Refusal = no_template(NoTemplate) | came_with_folder

// When a folder that has no request is listed. One that has a request is listed in any case.
pub type Condition =
  | always
  | if_template_fits
  | if_template_fits_any_inside  // or the folder itself
  | if_it_could_have_template    // which also takes a real name, and obeying the nesting rule
  | only_on_request

pub fn Remark.condition(self) -> Condition {
  match self {
    :unnamed | :sheet_awaited(_, _) | :template_lapsed(_, _) | :failed(_) => :always
    :copied | :moved | :record_lost(_) => :if_template_fits
    :may_be_copy(_) => :if_template_fits_any_inside
    :in_use => :if_it_could_have_template
    :request_came_with_folder | :no_template(_) | :templates_unreadable(_) => :only_on_request
  }
}

pub fn Remark.line(self, path: Str) -> Line {
  section: Section = match self {
    :unnamed => :waiting
    :failed(_) => :problems
    else => :folders
  }

  Line { section, path, remark: @words() }
}

const came_with_folder = "its request came with the folder. "
  + "To ask again, save the request, or remove it and put it back"

fn Remark.words(self) -> Text {
  match self {
    :unnamed => "it will be looked at when it's renamed"
    :copied => "not furnished: it was copied in, or came with contents"
    :moved => "not furnished: it was moved in"
    :in_use => "not furnished: it was already in use before a template fitted it"
    :request_came_with_folder => "not furnished: {came_with_folder}"
    :record_lost(true) =>
      "not furnished: its record is missing, so a deleted form could be put back"
    :record_lost(false) => "not kept up to date: its record is missing"
    :no_template(why) => "not furnished: {why.message}"
    :templates_unreadable(is_furnished) => "{put_off(is_furnished)}: the templates can't be read"
    :sheet_awaited(sheet, is_furnished) => "{put_off(is_furnished)}: it needs {sheet}"
    :may_be_copy(warnings) =>
      "not furnished yet: it may be part of a copy that's still going on{warnings.ending()}"
    :template_lapsed(template, refusal) =>
      "not kept up to date: the template {template} no longer applies{refusal?.ending() else ""}"
    :failed(message) => "it will be tried again: {message}"
  }
}

fn put_off(is_furnished: Bool) -> Str {
  if is_furnished { "not updated for now" } else { "not furnished yet" }
}

fn CopyWarnings.ending(self) -> Text {
  var ending = ""
  if @none_fits { ending.add(", and {NoTemplate.none_fits.message}") }
  if @request_came_with_folder {
    ending.add(". Its request came with the folder, so save that again once the copy has ended")
  }

  ending
}

fn Refusal.ending(self) -> Text {
  match self {
    :no_template(why) => ", and {why.message}"
    :came_with_folder => ", and {came_with_folder}"
  }
}
