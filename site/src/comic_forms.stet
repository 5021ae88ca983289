// The dialogs in which an editor adds or changes a comic, or one of its editions.
import editing { Draft }
import router
import ../../src/catalog { Catalog, Edition, EditionDetails, Format }
import ../../src/comics { Color, Comic }
import ./form_dialog { FormButtons, FormDialog }
import ./layout { Field }

pub view NewComicDialog(on.close) {
  var draft = Draft<Comic>.blank()

  <FormDialog title="New comic" on.close={on.close()}>
    <form
      edits={edit @draft}
      key={1}
      on.submit={
        id = await Server.comics.add(form)
        router.push("/comics/{id}/catalog")
      }
    >
      <ComicFields comic={edit @draft}/>
      <FormButtons accept="Add comic" on.cancel={on.close()}/>
    </form>
  </FormDialog>
}

pub view EditComicDialog(of: Catalog, on.close) {
  var draft = Draft.of(of.comic)

  <FormDialog title="Edit comic" on.close={on.close()}>
    <form
      edits={edit @draft}
      key={of.id}
      on.submit={
        await Server.comics.update(of.id, form)
        on.close()
      }
    >
      <ComicFields comic={edit @draft}/>
      <FormButtons accept="Save" on.cancel={on.close()}/>
    </form>
  </FormDialog>
}

view ComicFields(edit comic: Draft<Comic>) {
  <Field label="Title" value={edit @comic.title} required autofocus/>
  <div>
    <label>"Blurb" <textarea value={edit @comic.blurb}></textarea></label>
    <small class="muted">"Everyone sees this, so stick to the premise."</small>
  </div>
  <label>
    "Cover color"
    <select value={edit @comic.color}>
      for color in Color.all { <option value={color.name}>{color.name}</option> }
    </select>
  </label>
}

pub view NewEditionDialog(comic: Int, on.add: Int, on.close) {
  var draft = Draft<EditionDetails>.blank()

  <FormDialog title="New edition" on.close={on.close()}>
    <form
      edits={edit @draft}
      key={comic}
      on.submit={
        id = await Server.catalog.add_edition(comic, form)
        on.add(id)
        on.close()
      }
    >
      <EditionFields edition={edit @draft}/>
      <FormButtons accept="Add edition" on.cancel={on.close()}/>
    </form>
  </FormDialog>
}

pub view EditEditionDialog(comic: Int, edition: Edition, on.close) {
  var draft = Draft.of(edition.details)

  <FormDialog title="Edit edition" on.close={on.close()}>
    <form
      edits={edit @draft}
      key={edition.id}
      on.submit={
        await Server.catalog.update_edition(comic, edition.id, form)
        on.close()
      }
    >
      <EditionFields edition={edit @draft}/>
      <FormButtons accept="Save" on.cancel={on.close()}/>
    </form>
  </FormDialog>
}

view EditionFields(edit edition: Draft<EditionDetails>) {
  <Field label="Name" value={edit @edition.name} required autofocus/>
  <label>
    "Format"
    <select value={edit @edition.format}>
      for format in Format.all { <option value={format.name}>{format.label}</option> }
    </select>
  </label>
}
