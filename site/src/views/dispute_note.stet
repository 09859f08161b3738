// The note that's sent back about a disputed invoice.
import icons { Icon }
import widgets/toasts
import ../rules/charge { Charge }
import ../rules/invoice { Check, Invoice }
import ../rules/review { Review }
import ../words
import ./warnings

// This is a port so that a test can stand in for a browser that refuses.
pub port Copier {
  write(text: Str) within forever -> copied | refused
}

pub data BrowserCopier {}

pub BrowserCopier is Copier {
  fn write(self, text: Str) -> Copier.write {
    if await Clipboard.write(text) { :copied } else { :refused }
  }
}

pub view CopyNoteButton(shown: Review, charge: Charge, check: Check) {
  action copy_note() {
    skip if running

    if await Copier.write(dispute_note(shown, charge, check)) == :copied {
      toasts.show("Copied. Paste it into your reply.", kind: :success)
    } else {
      toasts.show("This browser wouldn't copy it.", kind: :error)
    }
  }

  <button on.click={copy_note()}><Icon name={icons.copy_icon}/>"Copy a dispute note"</button>
}

// The invoice's check lists these too.
pub fn objections_to(invoice: Invoice, check: Check) -> List<Text> {
  var found = check.disputes().map(run => {
    "{words.full_date_range(run.first.day, run.days)}: {run.first.finding.label}, {words.money(run.excess())} too much."
  })

  gap = invoice.total() - invoice.lines_total()
  if gap > 0 {
    found.push("The total is {words.money(gap)} more than its lines add up to.")
  }

  if gap < 0 {
    found.push("The total already takes {words.money(-gap)} off its lines.")
  }

  found
}

fn dispute_note(shown: Review, charge: Charge, check: Check) -> Text {
  var lines: List<Text> = [
    "Invoice {shown.invoice.reference}: {charge.name} for {words.number(shown.container.number)}",
    "",
  ]
  for step in [charge.starts, charge.stops] {
    day = shown.container.journey.day_of(step)
    lines.push("{step.label}: {day.map(words.full_date) else "not yet"}")
  }

  lines += [""] + objections_to(shown.invoice, check) + [""]
  (lines + note_ending(shown, check)).join("\n")
}

fn note_ending(shown: Review, check: Check) -> List<Text> {
  (payable, disputed) = (words.money(check.payable), words.money(check.disputed))
  if check.payable == 0 or shown.doubts.is_empty() {
    return ["We accept {payable} and dispute {disputed}."]
  }

  warnings.in_note(shown.doubts) + [
    "",
    "We dispute {disputed}. The other {payable} may be billed twice, so we don't accept it yet.",
  ]
}
