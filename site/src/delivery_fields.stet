// The fields of a job's details, for booking it and for correcting it.
import editing { Draft }
import ../../share/delivery { TypedDelivery }
import ./layout { Field }

pub view DeliveryFields(edit draft: Draft<TypedDelivery>) {
  <div class="field-pair">
    <Field label="Customer" value={edit @draft.customer} required autocomplete="off" autofocus/>
    <Field label="Phone" type="tel" value={edit @draft.phone} required autocomplete="off"/>
  </div>
  <div class="field-pair">
    <Field label="Address" value={edit @draft.address} required autocomplete="off"/>
    <Field label="Area" value={edit @draft.area} required placeholder="Yaba, Ikeja, Lekki…"/>
  </div>
  <Field label="Parcel" value={edit @draft.parcel} required autocomplete="off"/>
  <div>
    <label>
      "Directions"
      <textarea
        value={edit @draft.directions}
        placeholder="The nearest bus stop, a landmark, the color of the gate"
      ></textarea>
    </label>
  </div>
}
