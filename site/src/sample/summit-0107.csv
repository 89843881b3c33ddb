Date;Time;Calling;Dialled;Elapsed;Session;Part;Cause
07/01/2027;08:00:25;01614960208;01174960373;00:10:00;S-0771;0;TIMER
07/01/2027;08:10:25;01614960208;01174960373;00:02:34;S-0771;1;RELEASE
07/01/2027;10:31:50;01614960345;01314960664;00:10:00;S-0772;0;TIMER
07/01/2027;10:41:50;01614960345;01314960664;00:10:00;S-0772;1;TIMER
07/01/2027;10:51:50;01614960345;01314960664;00:03:41;S-0772;2;RELEASE
07/01/2027;13:12:44;01614960482;07700900955;00:01:35;S-0773;0;RELEASE
07/01/2027;17:45:37;01614960756;01314960537;00:10:00;S-0775;0;TIMER
07/01/2027;18:00:20;01614960619;01174960246;00:01:10;S-0774;0;RELEASE
07/01/2027;17:55:37;01614960756;01314960537;00:10:00;S-0775;1;TIMER
07/01/2027;18:05:37;01614960756;01314960537;00:10:00;S-0775;2;TIMER
07/01/2027;18:15:37;01614960756;01314960537;00:03:05;S-0775;3;RELEASE
