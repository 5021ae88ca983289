// The fields of a comic, for adding one and for editing it.
import editing { Draft }
import ../../src/comics { Color, Comic }
import ./layout { Field }

pub view ComicFields(edit comic: Draft<Comic>) {
  <Field label="Title" value={edit @comic.title} required autofocus/>
  <div>
    <label>"Blurb" <textarea value={edit @comic.blurb}></textarea></label>
    <small class="muted">"Everyone sees this, so stick to the premise."</small>
  </div>
  <label>
    "Cover color"
    <select value={edit @comic.color}>
      for color in Color.all { <option value={color.name}>{color.name}</option> }
    </select>
  </label>
}
