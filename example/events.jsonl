{"viewing":"ann","program":"harbor-1","time":"2027-01-05T20:00:00Z","event":"play","position":0}
{"viewing":"ann","program":"harbor-1","time":"2027-01-05T20:00:00Z","event":"buffer_start","position":0}
{"viewing":"ann","program":"harbor-1","time":"2027-01-05T20:00:02Z","event":"buffer_end","position":0}
{"viewing":"bob","program":"harbor-1","time":"2027-01-05T20:01:00Z","event":"play","position":0}
{"viewing":"cho","program":"harbor-1","time":"2027-01-05T20:02:00Z","event":"play","position":0}
{"viewing":"bob","program":"harbor-1","time":"2027-01-05T20:02:30Z","event":"seek","position":90,"to":590}
{"viewing":"bob","program":"harbor-1","time":"2027-01-05T20:02:30Z","event":"buffer_start","position":590}
{"viewing":"bob","program":"harbor-1","time":"2027-01-05T20:02:34Z","event":"buffer_end","position":590}
{"viewing":"bob","program":"harbor-1","time":"2027-01-05T20:02:44Z","event":"end","position":600}
{"viewing":"cho","program":"harbor-1","time":"2027-01-05T20:03:00Z","event":"speed","position":60,"speed":2}
{"viewing":"dev","program":"harbor-1","time":"2027-01-05T20:03:00Z","event":"play","position":0}
{"viewing":"ann","program":"harbor-1","time":"2027-01-05T20:03:02Z","event":"ad_start","position":180,"ad":"soap","ad_position":0}
{"viewing":"ann","program":"harbor-1","time":"2027-01-05T20:03:32Z","event":"ad_end","position":180,"ad":"soap","ad_position":30}
{"viewing":"cho","program":"harbor-1","time":"2027-01-05T20:04:00Z","event":"ad_start","position":180,"ad":"soap","ad_position":0}
{"viewing":"cho","program":"harbor-1","time":"2027-01-05T20:04:30Z","event":"ad_end","position":180,"ad":"soap","ad_position":30}
{"viewing":"dev","program":"harbor-1","time":"2027-01-05T20:06:00Z","event":"ad_start","position":180,"ad":"soap","ad_position":0}
{"viewing":"dev","program":"harbor-1","time":"2027-01-05T20:06:12Z","event":"end","position":180,"ad":"soap","ad_position":12}
{"viewing":"cho","program":"harbor-1","time":"2027-01-05T20:06:30Z","event":"seek","position":420,"to":330}
{"viewing":"cho","program":"harbor-1","time":"2027-01-05T20:07:15Z","event":"pause","position":420}
{"viewing":"ann","program":"harbor-1","time":"2027-01-05T20:07:32Z","event":"seek","position":420,"to":360}
{"viewing":"ann","program":"harbor-1","time":"2027-01-05T20:07:32Z","event":"buffer_start","position":360}
{"viewing":"ann","program":"harbor-1","time":"2027-01-05T20:07:35Z","event":"buffer_end","position":360}
{"viewing":"cho","program":"harbor-1","time":"2027-01-05T20:08:15Z","event":"play","position":420}
{"viewing":"cho","program":"harbor-1","time":"2027-01-05T20:08:45Z","event":"heartbeat","position":480}
{"viewing":"ann","program":"harbor-1","time":"2027-01-05T20:09:15Z","event":"buffer_start","position":460}
{"viewing":"ann","program":"harbor-1","time":"2027-01-05T20:09:23Z","event":"buffer_end","position":460}
{"viewing":"ann","program":"harbor-1","time":"2027-01-05T20:11:43Z","event":"end","position":600}
