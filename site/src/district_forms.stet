// The dialogs in which a manager adds a district, renames one, or sets its allowance.
import editing { Draft }
import ../../src/allowances { Standing }
import ../../src/districts { District }
import ./layout { Field, FormButtons, FormDialog }

pub view NewDistrictDialog(on.close) {
  <FormDialog title="Add a district" on.close={on.close()}>
    <form
      on.submit={
        _ = await Server.districts.add(form)
        await on.close()
      }
    >
      <Field label="Name" name="name" required autocomplete="off" autofocus/>
      <FormButtons submit="Add" on.cancel={on.close()}/>
    </form>
  </FormDialog>
}

pub view RenameDialog(district: District, on.close) {
  var draft = Draft.of(district.name)

  <FormDialog title="Rename {district.name}" on.close={on.close()}>
    <form
      edits={edit @draft}
      key={district.id}
      on.submit={
        await Server.districts.rename(district.id, form)
        await on.close()
      }
    >
      <Field label="Name" value={edit @draft} required autofocus/>
      <FormButtons submit="Save" on.cancel={on.close()}/>
    </form>
  </FormDialog>
}

pub view AllowanceDialog(standing: Standing, on.close) {
  live balance = standing.balance
  var draft = Draft.of(standing.allowance)

  <FormDialog title="Allowance of {standing.district.name}" on.close={on.close()}>
    <form
      edits={edit @draft}
      key={(standing.district.id, standing.year)}
      on.submit={
        await Server.allowances.set(standing.district.id, standing.year, form)
        await on.close()
      }
    >
      <Field
        label="Days in {standing.year}"
        inputmode="numeric"
        value={edit @draft}
        required
        autofocus
      />
      <p class="muted">
        "It has {@balance.fixed.with_unit()} fixed, and {@balance.reserved.with_unit()} reserved in open outings."
      </p>
      <FormButtons submit="Save" on.cancel={on.close()}/>
    </form>
  </FormDialog>
}
