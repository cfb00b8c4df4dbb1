// A month's documents: the links that open them, and the applicant's way to add and remove them.
import icons { Icon }
import time { YearMonth }
import uploads
import widgets/dialog
import ../../share/month { Attachment, Month }
import ../../src/documents
import ./typed_text { isolated }

pub view AttachmentLink(household_id: Str, date: YearMonth, attachment: Attachment) {
  <a
    class="attachment"
    href="/documents/{household_id}/{date}/{attachment.id}"
    target="_blank"
    rel="external"
  >
    <Icon name={icons.paperclip}/>{attachment.name}
  </a>
}

action attach(file: File, date: YearMonth) {
  overlap if running

  _ = await uploads.send(file, () => await Server.documents.attach(date, file), group: "{date}")
}

fn remove(date: YearMonth, attachment: Attachment) {
  if await Server.documents.is_kept(date, attachment.id) {
    detail = "The office keeps its copy, since a caseworker has decided on this month. Your history will show that you removed it."
    if not await dialog.confirm(
      "Remove {isolated(attachment.name)}?",
      detail: detail,
      accept: "Remove it",
    ) {
      return
    }
  }

  await Server.documents.remove(date, attachment.id)
}

pub view AttachmentsField(household_id: Str, month: Month) {
  <uploads.DropZone class="attachments" on.files={for file in value { attach(file, month.date) }}>
    for attachment in month.attachments {
      <div class="row">
        <AttachmentLink household_id={household_id} date={month.date} attachment={attachment}/>
        <button
          type="button"
          class="ghost small end"
          aria-label="Remove {attachment.name}"
          on.click={await remove(month.date, attachment)}
        >
          "Remove"
        </button>
      </div>
    }
    <uploads.UploadList group="{month.date}"/>
    <div class="row">
      <uploads.FileButton
        accept="image/jpeg,image/png,image/webp,application/pdf"
        on.files={for file in value { attach(file, month.date) }}
      >
        "Attach pay stubs"
      </uploads.FileButton>
    </div>
    <small class="muted">
      "Photos or PDFs of up to 10 MB. Each is saved as soon as you add it, and the office keeps it once a caseworker accepts or returns the month."
    </small>
    <small class="warning">"A photo may show where it was taken."</small>
  </uploads.DropZone>
}
