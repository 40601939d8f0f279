import test_tabs
import server/scenarios
import ./account { signed_in }
import ./main { play }
import ./people { invited }

pub fn parcel_for(customer: delivery.Customer) -> Delivery {
  Delivery {
    customer,
    phone: "0803 555 0142",
    address: "14 Herbert Macaulay Way",
    area: "Yaba",
    parcel: "Two cartons of soap",
  }
}

test "jobs are numbered in order, and only a dispatcher can book one" with scenarios {
  play(() => {
    booking = Server.dispatch.book(parcel_for("Ngozi"))
    expect invited("amaka", :office).0.send(booking) fails e and e.kind is :forbidden
    expect invited("dayo", :dispatcher).0.send(booking) == 1001
    expect signed_in("admin").send(booking) == 1002
  })
}

test "the booking form explains a bad phone number" with scenarios, test_tabs {
  play(() => {
    tab = signed_in("admin").open_tab("/")
    tab.type("Customer", "Ngozi")
    tab.type("Phone", "0803")
    tab.type("Address", "14 Herbert Macaulay Way")
    tab.type("Area", "Yaba")
    tab.type("Parcel", "Soap")
    tab.click("Book job")
    expect tab.is_visible("Enter a phone number, such as 0803 555 0142.")
    tab.type("Phone", "0803 555 0142")
    tab.click("Book job")
    expect tab.is_visible("Job 1001 is booked.")
  })
}
