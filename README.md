# Period Attendance Rollup

An HTTP service that turns class period marks and approved excuses into daily attendance, and
raises one alert for each run of too many unexcused days.
