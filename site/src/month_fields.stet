// Asks for a month, in fields named `month` and `year`. Not every browser has one field for both.
import locale
import time
import ./layout { Field }

pub view MonthFields(label: Str, preset: time.YearMonth) {
  <div>
    <label>
      {label}
      <select name="month" value="{preset.month}">
        for number in 1..=12 {
          <option value="{number}">{locale.month_name(time.Month(number))}</option>
        }
      </select>
    </label>
  </div>
  <Field label="Year" name="year" type="number" min="0" max="9999" required value="{preset.year}"/>
}
