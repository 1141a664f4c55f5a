fn march(day: Int) -> Date { Date.of(2027, 3, day) else panic("a day of March") }

const last_day = Date { year: 9999, month: 12, day: 31 }

expect expected([], march(10)) == :free
expect expected([march(12), march(20), march(20), march(11)], march(10)) == :on(march(20))
expect expected([march(10)], march(10)) == :on(march(10))
expect expected([last_day, march(11)], march(10)) == :on(last_day)
expect expected([march(12), none], march(10)) == :undated
expect expected([march(12), march(9)], march(10)) == :overdue
expect expected([none, march(9)], march(10)) == :overdue
