// Carries out the plans. This is the only module that changes files.
import codec
import io
import sha256
import ./course { Upload }
import ./filing { Plan }
import ./folders { Place, Shelf }
import ./record { Record }
import ./sheet
import ./shelving { Step }
import ./survey { Glance, Survey }
import ./work { Work }

// New files are finished here first, since half a copy in a marking folder would look like the
// teacher's edit.
pub const staging = ".sorting"

// If this is cut short, every file is whole and in some place, and the next run finishes the work.
pub fn file_work(root: io.Folder, found: Survey, plans: [Plan]) {
  // No file moves until the marking has been checked again, and that check follows the slow
  // copying.
  claim before carry_out(_, plan, _) {
    plans.has(plan) and (plan.steps.is_empty() or survey.confirm_marking returned _)
  }

  // No copy gets into a folder before the record has it.
  claim before carry_out(_, _, _) { save_record returned _ }
  claim before stage_copy(_, _, _) { survey.confirm_marking never called }
  claim before save_sheet(_, text) { text == sheet.text(plans.map(plan => plan.work)) }
  claim if succeeds {
    save_sheet returned _ and every one in plans { carry_out(plan: one) returned _ }
  }

  root.remove_tree(staging)
  root.make_folders(staging)
  for plan in plans {
    for step in plan.steps {
      if step is :add(upload, to) { stage_copy(root, upload, staged_path(plan.work, to)) }
    }
  }

  root.sync_tree(staging)
  earlier = found.record else Record {}
  finished = earlier.updated(found.course, found.holdings)
  unfinished = Record { ..finished, leaving: Set.of(plans.flat_map(plan => plan.leaving())) }
  save_record(root, earlier, unfinished)

  // Copying may have taken minutes, and the teacher may have been marking meanwhile. The check for
  // that is slow too, so the glances come first, and will show what has been marked since.
  glances = plans.map(plan => survey.glance(root, folder_of(plan.work, :marking)))
  if plans.any(plan => not plan.steps.is_empty()) { survey.confirm_marking(root, found) }
  for at, plan in plans { carry_out(root, plan, glances[at]) }

  save_sheet(root, sheet.text(plans.map(plan => plan.work)))
  for shelf in Shelf.all {
    if root.exists(shelf.name) { root.sync_tree(shelf.name) }
  }

  save_record(root, unfinished, finished)
  root.remove_tree(staging)
}

fn stage_copy(root: io.Folder, upload: Upload, at: Str) {
  source = root.open("uploads/{upload.file}")
  staged = root.create_new(at, replacing: none)
  var hash = sha256.Sha256.new()
  source.read_with(chunk => {
    hash.add(chunk)
    staged.add(chunk)
  })

  staged.close()
  if hash.digest() != upload.digest { fail source.error(:changed) }
}

// The record repeats what uploads.csv says, so it gets that file's permissions.
fn save_record(root: io.Folder, earlier: Record, updated: Record) {
  if updated != earlier {
    root.rename(stage_file(root, updated.contents(), "record", like: "uploads.csv"), record.path)
  }

  // A sort that was killed may have renamed it without a sync.
  root.sync()
}

spec fn is_rename_for(work: Work, step: Step, from: Str, to: Str) -> Bool {
  match step {
    :add(_, place) => from == staged_path(work, place) and to == work.path_of(place)
    :move(old_place, place) => from == work.path_of(old_place) and to == work.path_of(place)
  }
}

fn carry_out(root: io.Folder, plan: Plan, earlier: Glance) {
  // The renames are the plan's steps, and no step is left out.
  claim before io.Folder.rename_new(_, from, to, _, _) {
    any step in plan.steps { is_rename_for(plan.work, step, from, to) }
  }

  claim if succeeds {
    every step in plan.steps {
      any io.Folder.rename_new(_, from, to, _, _) returned _ {
        is_rename_for(plan.work, step, from, to)
      }
    }
  }

  // However long the other works took, this one's marking folder and the marks are looked at again.
  claim before io.Folder.rename_new(_, _, _, _, _) {
    io.Folder.list(path: folder_of(plan.work, :marking)) called
      and io.Folder.stat(path: "marks.csv") returned _
  }

  if plan.steps.is_empty() { return }
  work = plan.work
  survey.confirm_glance(root, folder_of(work, :marking), earlier)
  for step in plan.steps {
    (from, to) = match step {
      :add(_, place) => (staged_path(work, place), place)
      :move(old_place, place) => (work.path_of(old_place), place)
    }

    root.make_folders(folder_of(work, to.shelf), durable: false)
    root.rename_new(from, work.path_of(to), durable: false)
  }

  // An empty folder would suggest that there's something to look at.
  for step in plan.steps {
    if step is :move(from, _) {
      _ = root.remove_folder_if_empty(folder_of(work, from.shelf), durable: false)
    }
  }
}

// The archive's copy comes first, or a crash would leave a sheet that looks edited.
fn save_sheet(root: io.Folder, text: Str) {
  claim before io.Folder.rename(_, _, _, _, _) { survey.confirm_sheet returned _ }

  archived = sheet.archived_path(text)
  root.make_folders(sheet.archive)
  if not root.exists(archived) {
    root.rename_new(stage_file(root, text, "archived", like: sheet.path), archived)
  }

  root.sync(sheet.archive)

  staged = stage_file(root, text, "sheet", like: sheet.path)
  survey.confirm_sheet(root)
  root.rename(staged, sheet.path)
}

// The new file gets the permissions of the one that it's like.
fn stage_file(root: io.Folder, contents: [u8], name: Str, like: Str) -> Text {
  path = "{staging}/{name}"
  file = root.create_new(path, replacing: like)
  file.add(contents)
  file.sync()
  path
}

fn folder_of(work: Work, shelf: Shelf) -> Text { shelf.folder(work.assignment, work.student.id) }

fn staged_path(work: Work, place: Place) -> Text {
  "{staging}/{codec.hex(sha256.sha256(work.path_of(place)))}"
}
