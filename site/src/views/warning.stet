// A warning that names some groups or feeds. The notes above the answer and the sheet both have
// these.
import locale
import ../shelter/shelter { Shelter }
import ../shelter/wording { group_name }

// It's only shown if it names someone.
pub data Warning { why: Text, names: List<Text>, detail: Text }

pub fn no_limit_warning(shelter: Shelter) -> Warning {
  Warning {
    why: "No daily limit yet",
    names: shelter.groups_with_no_limit().map(group_name),
    detail: "It counts as 0, so they get none of their limited feeds.",
  }
}

pub view WarningText(warning: Warning) {
  <b>"{warning.why}: {locale.list(warning.names)}."</b>" {warning.detail}"
}
