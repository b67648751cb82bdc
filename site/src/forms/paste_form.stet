import ../editor { FormDialog }
import ../rules/sheets

pub view PasteForm() {
  var rows = ""

  <FormDialog
    title="Paste from a spreadsheet"
    accept="Add them"
    on.save={editor.submit(book => sheets.add_shipments(edit book, @rows))}
  >
    <label>
      "Rows"
      <textarea
        aria-label="Rows"
        required
        placeholder="Silk, 1.5m, Shanghai, Felixstowe, 4/3/2027, 30/4/2027"
        value={edit @rows}
      ></textarea>
      <small>
        "Each row has a name, a value, two ports, and the ready and due dates, with the day first."
      </small>
    </label>
  </FormDialog>
}
