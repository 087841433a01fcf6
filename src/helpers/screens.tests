// Reads back what people are shown.
import test_tabs { css }
import ../payments { Payment }
import ./accounts { signed_in }
import ./dates { month }

// One for each screen, and one for none.
pub const addresses: [Str] = [
  "/", "/board", "/board/gone", "/listing", "/listing/edit", "/swaps", "/swaps/gone", "/account",
  "/office", "/office/swaps/gone", "/people", "/forgot-password", "/reset", "/nowhere",
]

// What one of the cards under "Payments" says, for someone who opens the swap's page.
pub fn payment_figures(viewer: Str, id: Str, card: Str) -> List<Text> {
  tab = signed_in(viewer).open_tab("/swaps/{id}")
  shown = tab.texts(css(".payments .{card} dd"))
  tab.close()
  shown
}

// Each row of the office's list for that month, in a few words.
pub fn payments_in(text: Str) -> List<Text> {
  signed_in("admin").send(Server.payments.list(month(text))).rows.map(row => {
    Payment { payer, receiver, amount, .. } = row
    "{payer.name} ({payer.flat_number}) pays {receiver.name} ({receiver.flat_number}) {amount}"
  })
}

// The row for `completed_swap`.
pub const emre_pays_helga = "emre (1) pays helga (2) 150.00"
